# Notes

## Open questions about the spec
- **What do the two servers speak?** The spec names no API, so README.md defines a small one. The
  rules below need four things of the routing server: writes that are conditional on a version, the
  time of the last change, a label on each region, and a list of closed sites.
- **Does a site that's already over capacity stop every step?** We say no: it only stops steps that
  would give it more. Otherwise an overloaded site could never be drained.
- **What if an engineer changes a region halfway through a drain?** The drain goes on emptying the
  site, and restoring returns that region to the engineer's weights, not to the earlier ones.

## Rules that must always hold
1. Each region's weights are whole numbers that total exactly 100.
2. No step sends viewers to a site whose projected load would then be over its capacity. The
   projection counts viewers who linger there, and shifts that the measurements don't show yet.
3. No site is sent new traffic faster than it can warm up, and a closed site is sent none.
4. Restoring never overwrites an engineer's later change.
5. No weight is changed before the record that can undo it is safely on disk.
6. A site is only called empty when no region is routed to it and its viewers have left.
