# Notes

## Open questions
- **May painters share anything but tiles?** The spec has each painter lock only the tiles that it
  touches. Painting does, but every change ends with one entry in the file's ledger, and painters
  take turns for that last step. So one that's suspended just then holds up the others' last step,
  until it goes on or is killed. That was about one in three of small paints that were stopped at a
  random moment. So does any command that's suspended in the middle of reading the header, which is
  rare. The alternative is a new file layout, with a ledger for each painter.
- **May a huge paint or erase lock more than its own tiles?** It doesn't, and Linux's time to take
  locks grows with the square of their number. 10,000 scattered tiles took 1 s, and 80,000 took
  158 s. One lock on the whole cave would be quick, but other painters would have to wait.
- **Should a leg have a greatest width?** Any width that fits in the cave and on the disk is
  painted. So 1500 typed for 1.5 takes two minutes and 2.5 GB of disk. A limit would refuse that,
  and also a real chamber that's wider.
- **Will tidies ever run with no pause between them?** Painters wait for each one, so a loop of
  tidies keeps them out until it stops. The alternative is for a tidy to wait for the painters that
  the last one held up.
- **Should a damaged ledger be repairable?** One wrong bit in the header or the ledger stops every
  command but `create`, so all of the surveys then depend on a backup. The alternative is a checksum
  for each entry, and a command that saves what's left.
- **Do voxels that meet at an edge or a corner join?** The spec doesn't say. Nobody could crawl
  through, so only voxels that share a face do.

## What must always hold
1. Once my paint has succeeded, my legs stay until their survey is erased, whoever else paints,
   erases or tidies, and whatever is killed.
2. Nobody ever sees part of a paint or an erase, even if it was killed or the power failed.
3. Two chambers are reported as connected exactly when open voxels join them, wherever the tile
   edges fall.
4. Erasing a survey leaves every passage that another survey measured, and closes the rest.
5. Tidying changes no voxel, and afterwards erased passages take no disk space.
6. I can get from one end of a leg to the other, however narrow it is.
7. A painter who is working on other tiles doesn't make me wait, except for a turn at the ledger, or
   while I'm queued behind a command that's waiting for him.
8. Painters who keep coming can't keep my paint, erase, check or tidy waiting for ever.

## Other rules
- A survey's name is one word. Painting under a name that exists adds to that survey, and a leg that
  it already has is ignored.
- A paint is refused whole if a line is wrong, if it has no legs, if any leg reaches outside the
  cave, or if the disk has no room for its new tiles. Erased tiles count as new ones.
- Lines end with LF or CR LF. One with a lone CR in the middle is wrong, even in a comment.
- A leg may fill the cave's outermost voxels. It's outside once its painted width reaches as far as
  the centres of the next layer.
- Coordinates are within 100 km of 0. A cave's corners can't be changed, and `create` refuses a cave
  that's larger than the file system's largest file, or a name that's taken. If it's given one
  corner, the other is the default.
- Erasing a survey that isn't there is refused.
- A point in rock, or outside the cave, is connected to nothing, not even itself.
- A point halfway between two voxels is in the higher one.
- A slice without `--from` and `--to` shows all that's open in its layer, with a border of rock.
- Commands wait for locks for as long as it takes. New painters queue behind a tidy that's waiting,
  and behind an erase of their own survey. A paint, an erase or a `check` keeps the tiles that it
  has while it waits for the next, and a `check` needs them all.
- A tidy follows a symbolic link, keeps the file's permissions, and is refused if the file has a
  second hard link. It removes the hidden copy that a killed tidy left.
- After a failed sync, a paint or an erase tries a tidy before it reports the failure.
- A command whose reader closes the pipe ends quietly with 141. If `--help` can't be written, the
  exit code is 101.
