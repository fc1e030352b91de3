# Notes

## Rules that must always hold
1. A client is out to one bookkeeper at a time, until it's checked in or revoked. Of two checkouts
   at once, exactly one wins.
2. Only the current claim can replace the office copy.
3. Nobody's work is lost: a file that was changed on both sides is kept in both versions.
4. A file's contents decide whether it changed. Its timestamps never do.
5. Only the accountant can revoke a claim, and a claim that has ended never comes back.
6. After a crash or a power cut, the office copy is the old one or the new one, and never a mix.
   On a disk that can't exchange two folders, it may be missing until the next command restores it.
7. Whatever an office file held before a check-in is afterward in the office copy, among the
   replaced files or in a review, even after a crash once the next command on that client has run.
8. No check-in changes what's in a closed folder.
9. Adopting only replaces or deletes the very version that its review was compared with. If a file
   is saved between the last look at it and the exchange, which Linux can't make one step, that
   version goes to a rescued review, and the exit code is 4.
10. Whatever a review held is after its adoption in a review or in `_replaced`, no more readable
    than before.
11. After a crash, the next command on that client leaves an adoption wholly done or wholly undone,
    and the client isn't left out.
12. A refused checkout leaves what was there as it was, and uses no claim number.
13. Even after a crash, a checkout's DIR/CLIENT is never a mix of the old copy and the new one.
14. Once a copy's work has been adopted, undoing it on either side is treated as if that work had
    been checked in.
15. A file that was private when it was lent is no more readable in a review, or once it's adopted
    from one.

An adoption is a claim and its check-in, so every rule here about those applies to it too.

## Other rules
- A client is any folder directly in the office, except hidden ones, `_reviews` and `_replaced`. Its
  claims go by that name, so don't rename a client that's out: under a new name it can be lent
  again, and the old copy can't be checked in until the name is back. A name of over 232 bytes may
  be too long to lend, and a review's name has as much of the client's as fits.
- The accountant is the Linux user who set the office up. That stops a mistake, and not a colleague
  who edits the office's records by hand.
- A folder that has a symbolic link, a pipe or a device is refused, and the message names it.
- The office copy may change while a claim is out, so a current claim is compared three ways too.
  Where both sides changed a file, the office keeps its version, and both go to a review.
- A copy is tied to its claim by its `.books-ticket.json`. It can be moved or renamed, and anyone
  who has it can check it in. No command copies a ticket, even one in a subfolder, though one in a
  closed folder stays there. The name after `--by` is only for people to read.
- A copy can't be made in, or checked in from, the office itself. It's private to whoever took it,
  replaces nothing without `--replace`, and isn't changed or removed by a check-in.
- A copy can't be made in a folder that has a ticket, or below one, even if that claim has ended.
  The search stops at a folder that the user can't enter. A copy that has a ticket in a subfolder
  can't be checked in. A read-only copy has no ticket, so one that's moved into a copy by hand
  counts as that client's files. Nothing stops `init` or `--into` from writing inside another
  office's client.
- `--replace` refuses an old copy whose work never came back, and makes no review unasked. Work has
  come back even if its review has since been removed, though the copy may be the last to have it.
- To `--replace`, a folder whose ticket is damaged isn't an earlier copy. Empty folders and changes
  of permissions aren't work, so they go with the old copy.
- `--replace` refuses an old copy that a check-in would: one with another copy, a link, a pipe or a
  file that's open for writing in it. It also refuses one that holds the office or the working
  folder.
- An old copy that gets new work while it's being replaced is kept beside the new one, as
  `CLIENT-claim-N-rescued-…`, with a warning and exit 0. It can be checked in from there. What a
  program writes through a file or folder that it still has open, after the last look, is lost.
- Of a claim's copies that went to a review after it ended, only the latest is remembered. One that
  went before there was `--replace` has to be checked in once more.
- A `--replace` that's cut off may leave DIR/CLIENT missing, or the old copy under a hidden name.
  The same command finishes it, and any later `--replace` there clears up. It only names the old
  copy's claim if it finds that copy still whole.
- A colleague's old copy that can't be read stops a `--replace` with exit 3. One that can't be
  removed stays hidden in DIR, with a warning, and stops the next `--replace` until it's gone.
- A check-in is refused if its copy is replaced while it waits for its turn.
- Adding and deleting a file count as changes, and a rename is one of each. A change of permissions
  doesn't count. The same change on both sides is safe to adopt.
- A file that only the office changed is untouched, and one that only the office added isn't listed.
- A file conflicts if the other side has a file in the place of one of its folders, or has files in
  a folder of its name. Empty folders are lent and checked in, but aren't shown in a review.
- A file that would take the place of a closed folder, or of one above it, conflicts even if that
  folder is empty. If a folder is closed by `chmod` while a check-in runs, that fails and has to be
  run again, unless it's so late that the closing is undone.
- Only the accountant can `close` or `reopen`, and neither makes a claim. Doing it twice is
  harmless. Reopening lets the folder's owner write, and those who can both read it and write to the
  client's folder. It doesn't reopen a closed folder above or below it.
- Until the next check-in or adoption, the closing or reopening of a colleague's folder outranks its
  mode, and goes by its path. So if it's renamed in that time, close it again.
- A check-in changes the files in a colleague's subfolder that the bookkeeper can't write to, unless
  it's closed. The old folder may stay in .books, with warnings, until its owner runs a command on
  that client. If it's the client's own folder, or one whose group she isn't in, she can check the
  client out, but her check-in fails, and someone who has that access must run it.
- A check-in with conflicts still applies the safe changes and ends the claim.
- A copy that's edited after its check-in is treated like a revoked one, and compared with what it
  held at its checkout. But where the office has the checkout's version of a file again, the
  comparison is with the version that was checked in, so that undone work isn't offered again.
- If that copy has a file as it was at the checkout, or lacks it again, while both its check-in and
  the office have it otherwise, the file conflicts. That goes for a duplicate of the copy too.
- A file's work counts as adopted if `adopt` lists it as adopted or already there, or if the review
  found it alike on both sides and it still is. Work that's kept out, or left over, doesn't. What
  counts as checked in is the copy's own version, even if another was merged into it in the review.
- Duplicates of a copy share that record. So if one's change back is adopted, another that still
  has the work offers it as safe.
- An earlier release's adoptions aren't remembered. In its reviews, a merged version is taken for
  the copy's own.
- Bringing an ended claim's copy back again reuses its review folder as it stands, unless something
  has changed (see "Known limits" in README.md). Remove the folder to have it made afresh.
- A copy that's just as it was checked in, counting any work that's been adopted since, isn't
  compared again. The command lists the reviews that its claim still has, and exits with 4 if there
  are any. It doesn't remake one that was removed. A revoked copy is always compared.
- A check-in is refused while a program has one of the copy's files open for writing.
- An office file that's edited during a check-in, or is open for writing when it's replaced, goes to
  `_reviews/CLIENT-claim-N-rescued-…` if it isn't in the new office copy. A deletion, a new empty
  folder or a change of permissions that's made in the office in those moments may be undone.
- Linux only says that a file is open for writing if it's on a local disk, and you own it or are
  root. Any other open file goes among the replaced files, and nothing warns that it's in use.
- An unchanged file that can't be hard-linked is replaced by a copy. Its original is kept too if a
  program may be writing to it: its mode lets someone write, and Linux won't say that it's closed.
- Replaced files go to a rescued review, with exit code 4, if their folder's name is taken or can't
  be made. When something else is rescued too, so may those that can't be hard-linked.
- A check-in that's run again only says where the replaced files are if it was left to move them.
- A check-in keeps the permissions of the office's files and folders, though whatever it makes anew
  belongs to whoever ran it. New files, and the tool's records, are as open as the office's folder.
  A review folder is as open as the client's, and its subfolders shut out whoever the office's do.
- Whatever is new in the office gets the group of the folder that it's in, with or without the
  setgid bit. Without it, that takes a user who's in that group. A crash may leave a hidden
  `.draft`.
- A file is private if it, or a folder above it, shuts out someone whom the office's folder lets in.
  Whoever owns it in the office later is taken to be in the group of the client's folder. Claims
  from an earlier release have no record of what was private.
- A private file or folder that the office no longer has is made again with the permissions that it
  was lent with, even by a check-in that only adds a file to it. If this user can't give it that
  group, it's for her alone.
- Where the office has opened one up, a file in a review or an adoption loses the access that it
  gained, even if it's new in that folder. If modes can't do just that, it's for its owner alone.
- The names of private files aren't secret. A review's report and the tool's records list them.
- A review lists its open files in its `.books-review.json`, so it can be renamed within `_reviews`.
  One without that file counts as made before `adopt`, even if a later check-in has reused it.
- Files that people add to a review aren't adopted unless they're open. They move with the review.
- A file that's put in a review where the returned copy had deleted it is adopted in place of the
  deletion.
- A returned version has gone missing if nothing, or a folder, is in its place, even with `--keep`.
  A link or a pipe there is refused as in a copy. So is a file that's open for writing, except by
  `--preview`.
- `adopt` is refused if it's run from inside the review, which it then couldn't move.
- Every file in a `-left` review conflicts, so adopting one takes `--take`.
- An adoption stops, and changes nothing, if a file that it's about to replace or delete is edited
  while it runs. One that's undone, by that or a crash, gives its claim's number back.
- An adoption leaves a stray ticket where it is in the office copy.
- An adopted file gets its permissions as in a check-in, within rule 15, and not from the review. A
  returned version in a `-left` review also shuts out whoever the earlier review did.
- An adopted review becomes a rescued one, with exit code 4, if its place in `_replaced` is taken or
  can't be reached. If it can't be renamed either, it stays as it is.
- If a `-left` review's name is taken, it gets a random suffix.
- Rules 2, 3, 6, 7 and 9 to 11 need locks that work between machines, and the tool can't detect a
  share whose locks don't. There two checkouts still have one winner, and no claim or ending is
  overwritten, if the share has hard links or can refuse to rename over a file. One that says it has
  no locks makes a command fail.
- Commands on one client take turns, and wait as long as that takes. Times are shown in UTC.
