# Notes

## Open questions about the spec
- **Can the office copy change while a claim is out?** It's an ordinary folder, so we assume that it
  can. A current claim's check-in is therefore compared three ways too. Where both sides changed a
  file, the office keeps its version, and both versions go to a review folder.
- **Who adopts a revoked copy's safe files?** Only the current claim may replace the office copy, so
  the tool never does. Someone checks the client out, and copies them in from the review folder.
- **Who is the accountant?** The Linux user who set the office up. That stops a mistake, and not a
  colleague who edits the office's records by hand.
- **What about symbolic links, pipes and devices?** They'd mean something else on another machine,
  so a folder that has one is refused, and the message names it.

## Rules that must always hold
1. A client is out to one bookkeeper at a time, until it's checked in or revoked. Of two checkouts
   at once, exactly one wins.
2. Only the current claim can replace the office copy.
3. Nobody's work is lost: a file that was changed on both sides is kept in both versions.
4. A file's contents decide whether it changed. Its timestamps never do.
5. Only the accountant can revoke a claim, and a claim that has ended never comes back.
6. After a crash or a power cut, the office copy is the old one or the new one, and never a mix.
