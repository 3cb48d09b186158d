# Notes

## Open questions
- **May painters share anything but tiles?** The spec has each painter lock only the tiles that it
  touches. Painting does, but every change ends with one entry in the file's ledger, and painters
  take turns for that last step. So one that's suspended just then holds up the others' last step.
- **Do voxels that meet at an edge or a corner join?** The spec doesn't say. Nobody could crawl
  through, so only voxels that share a face do.

## What must always hold
1. Once my paint has succeeded, my legs stay until their survey is erased, whoever else paints,
   erases or tidies, and whatever is killed.
2. Nobody ever sees part of a paint or an erase, even if it was killed or the power failed.
3. Two chambers are reported as connected exactly when open voxels join them, wherever the tile
   edges fall.
4. Erasing a survey leaves every passage that another survey measured, and closes the rest.
5. Tidying changes no voxel, and afterwards erased passages take no disk space.
6. I can get from one end of a leg to the other, however narrow it is.
7. A painter who is working on other tiles doesn't make me wait.
