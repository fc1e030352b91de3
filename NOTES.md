# Notes

## Rules that must always hold
1. A client is out to one bookkeeper at a time, until it's checked in or revoked. Of two checkouts
   at once, exactly one wins.
2. Only the current claim can replace the office copy.
3. Nobody's work is lost: a file that was changed on both sides is kept in both versions.
4. A file's contents decide whether it changed. Its timestamps never do.
5. Only the accountant can revoke a claim, and a claim that has ended never comes back.
6. After a crash or a power cut, the office copy is the old one or the new one, and never a mix.
   On a disk that can't exchange two folders, it may be missing until the next command restores it.
7. Whatever an office file held before a check-in is afterward in the office copy, among the
   replaced files or in a review, even after a crash once the next command on that client has run.
8. No check-in changes what's in a closed folder.
9. Adopting only replaces or deletes the very version that its review was compared with. If a file
   is saved between the last look at it and the exchange, which Linux can't make one step, that
   version goes to a rescued review, and the exit code is 4.
10. Whatever a review held is after its adoption in a review or in `_replaced`, no more readable
    than before.
11. After a crash, the next command on that client leaves an adoption wholly done or wholly undone,
    and the client isn't left out.
12. A refused checkout leaves what was there as it was, and uses no claim number.
13. Even after a crash, a checkout's DIR/CLIENT is never a mix of the old copy and the new one.
14. Once a copy's work has been adopted, undoing it on either side is treated as if that work had
    been checked in.
15. A file that was private when it was lent is no more readable in a review, or once it's adopted
    from one.

An adoption is a claim and its check-in, so every rule here about those applies to it too.

## Other rules

### The office and its clients
- A client is any folder directly in the office, except hidden ones, `_reviews` and `_replaced`. A
  name of over 232 bytes may be too long to lend, and a review's name has as much of it as fits.
- A client's claims go by its name, so don't rename one that's out: under a new name it can be lent
  again, and its copy can't be checked in until the name is back.
- The accountant is a Linux user. That stops a mistake, and not a colleague who edits the office's
  records by hand. The name after `--by` is only for people to read. Times are shown in UTC.
- Commands on one client take turns, and wait as long as that takes. `status` waits too, if a
  check-in is under way.
- Rules 2, 3, 6, 7 and 9 to 11 need locks that work between machines, and the tool can't detect a
  share whose locks don't. There two checkouts still have one winner, and no claim or ending is
  overwritten, if the share has hard links or can refuse to rename over a file. One that says it has
  no locks makes a command fail.
- A symbolic link, a pipe or a device stops a command with exit 3, and the message names it. That
  goes for an office copy, a copy that's checked in or replaced, and a review's returned versions.

### Copies and tickets
- A copy is private to whoever took it, and is tied to its claim by its ticket,
  `.books-ticket.json`. It can be moved or renamed, and anyone who has it can check it in.
- A copy can't be made in the office, or checked in from there, though nothing stops `init` or
  `--into` from writing inside another office's client.
- A copy can't be made in a folder that has a ticket, or below one, even if that claim has ended.
  The search stops at a folder that the user can't enter. A read-only copy has no ticket, so one
  that's moved into a copy by hand counts as that client's files.
- A copy can't be checked in or replaced if it has a ticket in a subfolder, or a file that's open
  for writing. A check-in is also refused if its copy is replaced while it waits for its turn.
- No command copies a ticket, even one in a subfolder. A stray one in the office copy stays there
  through an adoption, and through a check-in if it's in a closed folder.

### Changes and conflicts
- Adding and deleting a file count as changes, and a rename is one of each. A change of permissions
  doesn't count. Empty folders are lent and checked in, but aren't shown in a review.
- The same change on both sides is safe to adopt. A file that only the office changed is untouched,
  and one that only the office added isn't listed.
- A file conflicts if the other side has a file in the place of one of its folders, or has files in
  a folder of its name. It also does if it would take the place of a closed folder, or of one above
  that, even an empty one.

### A copy that comes back again
- Work counts as checked in if `adopt` lists it as adopted or already there, or if the review found
  it alike on both sides and it still is. Work that's kept out, or left over, doesn't. What counts
  is the copy's own version, even if another was merged into it in the review.
- A copy that's just as it was checked in isn't compared again. The command lists the reviews that
  its claim still has, and exits with 4 if there are any. It doesn't remake one that was removed.
- Any other copy of an ended claim, and so any revoked one, is compared with what it held at its
  checkout. But where either side has the checkout's version of a file again, or lacks it again, the
  comparison is with what was checked in. If only the copy has gone back, the file conflicts.
- Duplicates of a copy share its record of what was checked in. So a duplicate that lacks that work
  conflicts, and if one's change back is adopted, another that still has the work offers it as safe.
- Bringing a copy back again reuses its review folder as it stands, unless something has changed
  (see "Known limits" in README.md). Remove the folder to have it made afresh.

### Checking out over an old copy
- `--replace` makes no review unasked. Of a claim's copies that went to a review after it ended,
  only the latest is remembered. Empty folders and changes of permissions aren't work, so they go
  with the old copy.
- It refuses a folder whose ticket is damaged, and a copy that holds the office or the working
  folder.
- An old copy that gets new work while it's being replaced is kept beside the new one, as
  `CLIENT-claim-N-rescued-…`, with a warning and exit 0. It can be checked in from there.
- A `--replace` that's cut off may leave the old copy under a hidden name, which any later
  `--replace` there clears up. A retry only names the old copy's claim if it finds that copy still
  whole.
- A colleague's old copy that can't be read stops a `--replace` with exit 3, and uses no claim. One
  that can't be removed stays hidden in DIR, with a warning, and stops the next `--replace` until
  it's gone. One that can't be moved does use a claim (see "Known limits" in README.md).

### Adopting
- A review lists its open files in its `.books-review.json`, so it can be renamed within `_reviews`.
  `adopt` is refused if it's run from inside the review, which it then couldn't move.
- Files that people add to a review move with it, and aren't adopted unless they're open. One that's
  put where the returned copy had deleted it is adopted in place of the deletion.
- `adopt` is refused if a returned version has nothing, or a folder, in its place, even with
  `--keep`. Except for `--preview`, it's also refused if one is open for writing.
- An adoption stops, and changes nothing, if a file that it's about to replace or delete is edited
  while it runs. One that's undone, by that or a crash, gives its claim's number back.
- Every file in a `-left` review conflicts, so adopting one takes `--take`. If that review's name is
  taken, it gets a random suffix.

### Closed folders
- Closing or reopening makes no claim, and doing it twice is harmless. Reopening lets the folder's
  owner write, and those who can both read it and write to the client's folder. It doesn't reopen a
  closed folder above or below it.
- Until the next check-in or adoption, the closing or reopening of a colleague's folder goes by its
  path. So if it's renamed in that time, close it again.

### Edits during a check-in, and replaced files
- An office file that's edited during a check-in, or is open for writing when it's replaced, goes to
  `_reviews/CLIENT-claim-N-rescued-…` if it isn't in the new office copy.
- A deletion, a new empty folder or a change of permissions that's made in the office in those
  moments may be undone. If a folder is closed by `chmod` early enough, the check-in fails instead,
  and has to be run again.
- Linux only says that a file is open for writing if it's on a local disk, and you own it or are
  root. Any other open file is replaced or removed like the rest, and nothing warns that it's in
  use.
- An unchanged file that can't be hard-linked is replaced by a copy. Its original is kept too if a
  program may be writing to it: its mode lets someone write, and Linux won't say that it's closed.
- Replaced files, or an adopted review, go to a rescued review with exit code 4 if their place in
  `_replaced` is taken or can't be reached. A review that can't be renamed either stays as it is.
  When something else is rescued, so may be the replaced files that can't be hard-linked.
- A check-in that's run again only says where the replaced files are if it was left to move them.

### Permissions
- A check-in keeps the permissions of the office's files and folders, though whatever it makes anew
  belongs to whoever ran it. An adopted file gets its permissions in the same way, within rule 15,
  and not from the review.
- New files, and the tool's records, are as open as the office's folder. A crash while one is being
  given its folder's group may leave a hidden `.draft`.
- A review folder is as open as the client's, and its subfolders shut out whoever the office's do. A
  returned version in a `-left` review also shuts out whoever the earlier review did.
- After a check-in has changed a colleague's subfolder that the bookkeeper can't write to, the
  outgoing folder may stay in .books, with warnings, until its owner runs a command on that client.
  If it's the client's own folder, or one whose group she isn't in, she can check the client out,
  but her check-in fails, and someone who has that access must run it.
- A file is private if it, or a folder above it, shuts out someone whom the office's folder lets in.
  Whoever owns it in the office later is taken to be in the group of the client's folder. Its name
  isn't secret, since a review's report and the tool's records list it.
- A private file or folder that the office no longer has is made again with the permissions that it
  was lent with, even by a check-in that only adds a file to it. If this user can't give it that
  group, it's for her alone.
- Where the office has opened one up, a file in a review or an adoption loses the access that it
  gained, even if it's new in that folder. If modes can't do just that, it's for its owner alone.

### What earlier releases left
- A review that has no `.books-review.json` counts as made before `adopt`, even if a later check-in
  has reused it.
- A copy that went to a review before there was `--replace` has to be checked in once more before
  it's replaced.
- An earlier release's adoptions aren't remembered, and its claims have no record of what was
  private. In its reviews, a merged version is taken for the copy's own.
