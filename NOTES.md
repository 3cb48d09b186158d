# Notes

## Open questions
- **May painters share anything but tiles?** The spec has each painter lock only the tiles that it
  touches. Painting does, but every change ends with one entry in the file's ledger, and painters
  take turns for that last step. So one that's suspended just then holds up the others' last step.
  So does any command that's suspended in the middle of reading the header.
- **Do voxels that meet at an edge or a corner join?** The spec doesn't say. Nobody could crawl
  through, so only voxels that share a face do.

## What must always hold
1. Once my paint has succeeded, my legs stay until their survey is erased, whoever else paints,
   erases or tidies, and whatever is killed.
2. Nobody ever sees part of a paint or an erase, even if it was killed or the power failed.
3. Two chambers are reported as connected exactly when open voxels join them, wherever the tile
   edges fall.
4. Erasing a survey leaves every passage that another survey measured, and closes the rest.
5. Tidying changes no voxel, and afterwards erased passages take no disk space.
6. I can get from one end of a leg to the other, however narrow it is.
7. A painter who is working on other tiles doesn't make me wait.

## Other rules
- A survey's name is one word. Painting under a name that exists adds to that survey, and a leg that
  it already has is ignored.
- A paint is refused whole if a line is wrong, if it has no legs, if any leg reaches outside the
  cave, or if the disk has no room for its new tiles. Erased tiles count as new ones.
- Lines end with LF or CR LF. One with a lone CR in the middle is wrong, even in a comment.
- A leg may fill the cave's outermost voxels. It's outside once its painted width reaches as far as
  the centres of the next layer.
- Coordinates are within 100 km of 0. A cave's corners can't be changed, and `create` refuses a cave
  that's larger than the file system's largest file, or a name that's taken.
- Erasing a survey that isn't there is refused.
- A point in rock, or outside the cave, is connected to nothing, not even itself.
- A point halfway between two voxels is in the higher one.
- A slice without `--from` and `--to` shows all that's open in its layer, with a border of rock.
- Commands wait for locks for as long as it takes, but painters who keep coming can't shut one out.
  New painters queue behind a tidy that's waiting, and behind an erase of their own survey. A paint,
  an erase or a `check` keeps the tiles that it has while it waits for the next, and a `check` needs
  them all.
- A tidy follows a symbolic link, keeps the file's permissions, and is refused if the file has a
  second hard link. It removes the hidden copy that a killed tidy left.
- After a failed sync, a paint or an erase tries a tidy before it reports the failure.
- A damaged header or ledger stops every command but `create`, and nothing repairs it.
