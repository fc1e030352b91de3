# books

`books` is a Linux command for an accountant whose staff take clients' folders away on laptops. It
lends each folder to one bookkeeper at a time, for days if need be, and brings her work back into
the office. If two people have changed the same file, it keeps both versions for someone to review.

Build it with `stet release -o out/books`, and put out/ on your PATH.

## Using it
The examples follow on from each other. You can run them in order, in one shell and an empty folder.

### Setting up the office
The *office* is a folder with a subfolder for each client, which is that client's *office copy*. All
of the staff have to be able to write to it, and to every folder below. If it's on a network share,
that has to pass file locks between machines.

A new folder belongs to your own group, so you have to give the office to the staff's. Have your
administrator put everyone in one group, you included, and set `STAFF` to its name. If you don't,
the example uses your own group, which is only good for trying it alone.

```sh
mkdir office
chgrp "${STAFF:-$(id -gn)}" office           # the staff's group
chmod 2770 office                            # they can all write, and new files get their group
umask 007                                    # they can also write to what you make
mkdir -p office/acme/2026
echo 'opening balance' > office/acme/ledger.csv

export BOOKS_OFFICE=office                   # or pass --office DIR to each command
books init                                   # whoever runs this is the accountant
```

A folder that you move into the office keeps the group that it had, so give it the staff's with
`chgrp -R`. The setgid bit, which is the 2 in 2770, is only for what people make by hand. What this
program makes gets its folder's group either way, if you're in that group. If an earlier release
left something with a bookkeeper's own group, she can put that right with `chgrp`.

### Lending a client
Checking a client out makes a numbered *claim* on it, and a copy to work in. Nobody else can check
it out until that claim ends, but anyone can take a read-only copy. Checking in brings the changes
into the office copy, and ends the claim.

```sh
mkdir ann bob                                # these stand for two laptops
books checkout acme --by Ann --into ann      # claim 1, with its copy in ann/acme
books read-only acme --into bob              # bob/acme-read-only, for looking things up
books status                                 # `books status acme` lists its claims
echo 'March' >> ann/acme/ledger.csv
books checkin ann/acme
```

### Checking out over an old copy
A check-in leaves the copy where it is. With `--replace`, the next checkout takes its place.

```sh
books checkout acme --by Ann --into ann --replace   # claim 2
echo 'April' >> ann/acme/ledger.csv
books checkin ann/acme
```

What's there has to be a copy of that client from one of this office's earlier claims, whoever held
it. If nothing is there, it's an ordinary checkout.

**A copy that has work which never came back is refused,** as when it was revoked with edits, or
edited after its check-in. Check it in, which puts that work in a review, and then replace it. A
change that the office copy has too doesn't count.

If it's cut off, run it again. Until then the copy may be missing, but it's never a mix of the two.
If it then says that the client is out to you, it had finished.

### When a revoked copy comes back
The accountant can revoke the claim of someone who's away. If that copy comes back after all, its
check-in leaves the office copy alone, and puts the work in a *review* folder.

```sh
books checkout acme --by Bob --into bob      # claim 3
echo 'May' >> bob/acme/ledger.csv
echo 'VAT due' > bob/acme/vat.txt
books revoke acme 3 --reason 'off sick'

books checkout acme --by Ann --into ann --replace   # claim 4
echo 'June' >> ann/acme/ledger.csv
books checkin ann/acme

books checkin bob/acme                       # exits with 4, since there's a review to look at
```

Bob's check-in ends like this, with a suffix on the folder's name:

    conflicting    ledger.csv (changed in the copy, changed in the office)
    safe to adopt  vat.txt (added)
    0 untouched, 1 safe to adopt, 1 conflicting
    To review: office/_reviews/acme-claim-3-…

A review folder has REPORT.txt, safe-to-adopt/, conflicting/office/ and conflicting/returned/.

A copy that's edited after its check-in goes to a review in the same way. A current claim can have
conflicts too, if someone has worked directly in the office. Its check-in still applies the safe
changes and ends the claim. The office keeps its version of each conflicting file, and both versions
go to a review.

### Adopting a review
```sh
books adopt office/_reviews/acme-claim-3-* --by Carol --preview           # changes nothing
books adopt office/_reviews/acme-claim-3-* --by Carol --take ledger.csv   # claim 5
```

Anyone may adopt a review while its client is in the office, and preview it at any time. Adopting
takes the client's next claim and checks it in at once.

A review's open files are its conflicts, and the safe changes that the office hadn't got when it was
made. Their returned versions are used as they now stand in the review, so you can merge two ledgers
in conflicting/returned/ first. A deletion counts as a version. `--take` and `--keep` each name one
open file, by its path in the client's folder, and can be repeated. A file gets the first of these
that fits:

| It's listed as | If |
|-|-|
| `already there` | The office has that version now |
| `kept` | `--keep` names it, so the office's version stays |
| `conflicting (in a closed folder)` | See below |
| `conflicting (changed in the office since the review)` | Its contents have, or it's been adopted from another review of that copy, even with `--take` |
| `conflicting (not decided)` | The review calls it conflicting, and `--take` doesn't name it |
| `conflicting (one side has a file where the other has a folder)` | A check-in would find that |
| `adopted` | None of those |

Nothing else in the office copy changes, and an emptied folder stays unless a file takes its place.
The review moves, whole, to `_replaced/CLIENT/claim-N-review`, where N is the new claim. Files that
still conflict go to a new review, `CLIENT-claim-N-left`, which can be adopted in turn.

From then on, what was adopted counts as checked in from that copy. If the office undoes it, the
copy doesn't offer it again. If the copy undoes it, that's new work: `--replace` refuses the copy,
and a check-in lists the file as `conflicting (changed back after its check-in)`.

A rescued review can't be adopted, and nor can one that was made before there was this command. For
those, check the client out, copy the files in, check in and remove the review. Its "safe" is as of
when it was made, so look at the office's files first.

If `adopt` is cut off, run it again. If it then says that the review isn't among the office's, the
adoption had gone through, and `status` lists whatever it left.

### Closing a year
```sh
books close acme 2026
books reopen acme 2026
```

The accountant can run these on any subfolder of an office copy, whoever checked in last, and even
while the client is out. Adding, changing or deleting a file anywhere below a closed folder is
conflicting, even for root, unless the office made the same change. Its empty folders stay as they
are. The client's own folder can't be closed.

Closing takes the write bits from the folder's mode, so `chmod a-w` closes one too. But only its
owner can do that, and a client's folders belong to whoever checked it in last. If that's a
colleague, these commands hold for check-ins and adoptions at once, and the next of those changes
the mode. Until then, people who work directly in the office have the access that they had. To hurry
that, check the client out and in.

**Other permissions protect nothing:** a check-in replaces a read-only file, or one in a folder that
only a colleague can write to.

### Private files
A file in a review shuts out whoever the office's version does. It also shuts out whoever it did
when it was lent, even if the office has since moved it, deleted it or opened it up, and it stays
that way when it's adopted. So it takes someone who can read it to adopt that review.

**A private file that's renamed within a copy can't be told from a new one,** and becomes as open as
any new file in its folder. So does a copy of it, such as an editor's backup, and so does a private
folder that's renamed. Rename those in the office instead.

### Getting a file back
A check-in keeps each office file that it replaces or deletes, at the same path under
`_replaced/CLIENT/claim-N` in the office, and says so. A program that still has one open goes on
writing to the kept file. But a file that's seen to be open or edited during the check-in goes to a
review instead. To restore a file, check the client out, copy it in, and check in:

```sh
mkdir carol && books checkout acme --by Carol --into carol
cp office/_replaced/acme/claim-5/ledger.csv carol/acme/   # the one with June in it
books checkin carol/acme
```

- No command removes these files, so clear them out now and then. They're no backup against edits
  that are made directly in the office, or against losing its disk.
- They and their folders have the permissions that they had at that check-in. If you make something
  private later, do the same in `_replaced`.
- Something in the way of that folder sends the files to a review instead.
- What a program writes to a kept file doesn't reach the office copy, and nobody is told of it.
- If the bookkeeper can't write to a colleague's file or folder, or the disk has no hard links,
  unchanged files may be kept too. But an unchanged file that's read-only is assumed not to be open
  for writing.

### Exit codes
| Exit code | Meaning |
|-|-|
| 0 | Done |
| 1 | Refused, as when the client is already out |
| 2 | A mistake on the command line |
| 3 | A file couldn't be read or written. After this or a crash, run the same command again, but see the limits below |
| 4 | There's a review folder to look at |

If `status` can't read one client, it prints `birch: can't be read` in its place, says why on
standard error, lists the rest and exits with 3.

### Known limits
- Running a command again doesn't clear exit 3 for a link or a pipe in a copy, so remove that first.
  Nor does it for a check-in or an adoption that's run from inside the office copy, so leave that
  folder first.
- A shell that's in the office copy during a check-in ends up in `_replaced`, or in a deleted folder
  if nothing was kept. What it writes there doesn't reach the office copy, so `cd` there again.
- A copy that's brought back twice gets a second review if, in between, the client went out or came
  back, or any file changed in the office copy or in that copy. Adopting the second review can
  override a `--keep` in the first, so remove the one that you don't need.
- `--replace` over an old copy that can't be moved, such as a colleague's in a sticky folder, exits
  with 3 and leaves the client out under a new claim. Have the old copy moved away and run the
  command again, or revoke that claim.
- A new copy has the path of the one that it replaced. If an editor still shows last week's file and
  saves it there, that's a change like any other, and a check-in applies it.

NOTES.md has the finer rules.

## What's proved
Here a *ledger* is the tool's list of a client's claims, and a *ticket* is the hidden file that ties
a copy to its claim. The *merge* is the plan of what the office copy will hold next.

Files are compared by hashes of their contents, and never by timestamps. The proofs start from those
hashes. **For every rule below, these are only tested:** reading the command line, finding and
hashing the files, passing the right versions in, writing the result to disk, and what's printed.

**Claims**
- A client's ledger never has two claims out. It grants a checkout exactly when none is out, and it
  never reopens a claim or rewrites how one ended. It recognizes exactly the tickets that it issued.
- A checkout's new claim, or a claim's ending, is saved only once the ledger has allowed it, and
  only under a name that's free. No command overwrites either file. That they load back as the same
  ledger, and that none is removed but the claim of an adoption that's undone, are only tested.
  Refusing a name that's taken is the disk's job.
- No command revokes a claim unless it's run by the user who's recorded as the accountant. That the
  accountant always can is only tested.

**The office copy**
- It's only replaced under the current claim, going by a ledger that was read after taking the
  client's lock. Either the returned copy has that claim's ticket, or an adoption has just made that
  claim. That the lock keeps other runs out is up to the disk.
- Only two parts of the program can open a folder to change it. One delivers copies, and first
  checks that their destination is outside the office. It's only tested that it checks against the
  right office, and that a destination above the office does it no harm.
- The other is src/root.stet, which is short enough to check by reading. It replaces an office copy,
  puts the old one back after a check-in was cut off, or sets a folder's mode to close or reopen it.
  It lets the rest of the program change only .books and _reviews, apart from making those and
  _replaced, and that limit is enforced as the program runs. That office files keep their modes when
  they're hard-linked into .books is only tested.

**Verdicts and the merge**
- A file is untouched exactly when the copy didn't change it.
- A changed file conflicts if it has no room, because the office keeps a file above or below it, or
  a closed folder in its way. It also conflicts if it differs from the office's and one of these is
  so: the office changed it too, it's in a closed folder, or it was changed back after its check-in.
  No other file conflicts.
- The merge that a check-in builds from has the copy's version of each safe change, and the office's
  version of every other file. So it undoes no change of the office's, and each change of the copy's
  is either in it or listed as conflicting.
- The merge adds, changes and deletes no file in a closed folder, and keeps that folder and those in
  it. Finding the closed folders, and which other empty folders it has, are only tested.
- `close` and `reopen` do nothing unless the accountant runs them. The mode that they choose lets
  nobody write just if the folder is to be closed, and differs only in its write bits.
- If the office's files didn't change and a current claim's copy left the closed folders alone,
  nothing conflicts and the merge has exactly the copy's files.
- The merge never puts a file below another, and it has every folder that its files need.
- When a copy comes back after its claim was checked in, or its work adopted, a safe change only
  replaces a version that's both the checkout's and the one that the copy last handed in. Every file
  that differs from both that one and the office's is listed as safe or conflicting. It conflicts if
  it's as it was at the checkout.
- A review's name is never too long for a Linux folder.

**Adopting**
- A review's open files are exactly its conflicts, and the safe changes that the office hadn't got.
  Each is listed with the office's version that it was compared with.
- Each open file gets the first line of the table above that fits. The merge has the returned
  version of just the adopted files, and the office's version of every other.
- So the merge only replaces or deletes the very version that the review was compared with, whatever
  is taken. It changes no file that's kept, in a closed folder, conflicting and not taken, or
  adopted since from another review of that copy. Finding those last is only tested.
- Each open file that isn't kept has its returned version in the merge, or is open in the review
  that's left.
- An adoption records the copy's version of just the files that are adopted or already there, and
  of the review's other changes that the office has. It does so before it replaces the office copy.
  If the office then goes back to the checkout's version, the copy's is untouched. If only the copy
  does, that conflicts. Finding the records of a copy's adoptions, in order, is only tested.
- A preview makes no claim and replaces no office copy.
- Saving and reading the list of open files, and which folders stay, are only tested.

**Replacing an old copy**
- A file counts as work that never came back exactly when its version, or its deletion, differs from
  all three of these: what its claim checked in (or took, if it was revoked), what last went to a
  review, and the office's. Adopted work takes the place of the first. It takes the place of the
  second too, if that review found the file unchanged.
- A check-in would list each such file. A copy that's just as it was checked in or last reviewed,
  counting any work that's been adopted since, has none.
- The step that moves an old copy aside only runs with `--replace`, and after a check has found no
  such work. The step that discards it only runs after a second check. That nothing else moves or
  removes a copy, and that one without such work does get replaced, are only tested.
- The copy isn't moved aside until the new claim is made, or a retry has found a new copy waiting.
  That the waiting copy is the current claim's is only tested.
- Recognizing an earlier copy is only tested. So is waiting until a copy's review is there before
  recording it as reviewed.

**What these rules leave out**
- Work counts as having come back even if it has since been deleted from its review.
- What's written to an old copy during or after the second check may be lost.

## What's only tested
- On a simulated machine, with working locks: simultaneous checkouts have one winner; a check-in
  races safely with a revocation, a copy or another check-in; a kill, a power cut or a disk error
  loses nothing during a checkout, a revocation, a check-in or the settling of one; a check-in
  that's run again lists its reviews; and a file that's saved in the office or the copy while a
  command runs is kept.
- A check-in keeps the files that it replaces or deletes, whatever cuts it off, and later commands
  leave them alone.
- An adoption that's cut off by a kill, a power cut or a disk error is wholly done or wholly undone
  after the next command, with the client in the office. It races safely with a checkout or another
  adoption, and an office file that's saved while it runs stays there or is rescued.
- A refused `--replace` leaves what was there, and uses no claim. One that's cut off by a kill, a
  power cut or a disk error never mixes the copies, and a retry finishes it. It races safely with a
  checkout or a check-in, and a file that's saved in the old copy before that's moved is kept.
- An adopted review is kept whole. What it held is no more readable there, or in the review that's
  left, going by modes and groups, and in one case with an ACL.
- A file in a check-in's review, or a kept one, can be read by just those who could read it in the
  office, going by modes, if those haven't changed since the checkout.
- A file that was private when it was lent can be read by nobody new in a review, or once it's
  adopted, going by modes, groups and owners, and in a few cases with an ACL.
- What the program makes in the office has the same group and access without the setgid bit as with
  it. A kill, a power cut or a disk error leaves only drafts and scratch work with another group.
- No copy is made inside a checked-out one, and one that has another inside it isn't checked in.
- A folder is as the accountant last closed or reopened it, whoever owns it, and whatever races with
  or cuts off the closing or the next check-in.
- `status` lists the other clients and the reviews when some clients' records are damaged, lost or
  unreadable.
- With locks that keep nobody out: two checkouts still have one winner, and the first ending of a
  claim stands. test/no_locks.sh also tries the checkouts on a real disk, if strace can run there.
- Generated histories agree with a plain model, in src/model.tests. They have two clients,
  subfolders, empty folders, files in a folder's way, closed folders, read-only copies,
  replaced copies, adoptions and misleading timestamps.
- On a real disk: twenty checkouts at once, misleading timestamps, open files, pipes, modes and
  ACLs, and killing the check-in, the adoption or the replacement of 10,000 files. By hand, a client
  with 100,000 files and 2.3 GB took 12 s to check out and 21 s to check in, in 90 MB of memory.
  Adopting a review of 50,000 files, of which half conflicted, took 8 s. Replacing a copy of 100,000
  files and 1 GB took 17 s, where a plain checkout took 6 s.
- Not tried: a real network share, or several real user accounts. test/colleague.sh, test/closing.sh
  and test/setgid.sh stand in for the accounts, if they're run as root, by giving files another
  owner or group.
