# books

`books` is a Linux command for an accountant whose staff take clients' folders away on laptops. It
lends each folder to one bookkeeper at a time, for days if need be, and brings her work back into
the office. If two people have changed the same file, it keeps both versions for someone to review.

Build it with `stet release -o out/books`, and put out/ on your PATH.

## Using it
The examples follow on from each other. You can run them in order, in one shell and an empty folder.

### Setting up the office
The *office* is a folder with a subfolder for each client, which is that client's *office copy*. All
of the staff have to be able to write to it, and to every folder below. If it's on a network share,
that has to pass file locks between machines.

A new folder belongs to your own group, so you have to give the office to the staff's. Have your
administrator put everyone in one group, you included, and set `STAFF` to its name. If you don't,
the example uses your own group, which is only good for trying it alone.

```sh
mkdir office
chgrp "${STAFF:-$(id -gn)}" office           # the staff's group
chmod 2770 office                            # they can all write, and new files get their group
umask 007                                    # they can also write to what you make
mkdir -p office/acme/2026
echo 'opening balance' > office/acme/ledger.csv

export BOOKS_OFFICE=office                   # or pass --office DIR to each command
books init                                   # whoever runs this is the accountant
```

A folder that you move into the office keeps the group that it had, so give it the staff's with
`chgrp -R`. The setgid bit, which is the 2 in 2770, is only for what people make by hand. What this
program makes gets its folder's group either way, if you're in that group. If an earlier release
left something with a bookkeeper's own group, she can put that right with `chgrp`.

### Lending a client
Checking a client out makes a numbered *claim* on it, and a copy to work in. Nobody else can check
it out until that claim ends, but anyone can take a read-only copy. Checking in brings the changes
into the office copy, and ends the claim.

```sh
mkdir ann bob                                # these stand for two laptops
books checkout acme --by Ann --into ann      # claim 1, with its copy in ann/acme
books read-only acme --into bob              # bob/acme-read-only, for looking things up
books status                                 # `books status acme` lists its claims
echo 'March' >> ann/acme/ledger.csv
books checkin ann/acme
```

### Checking out over an old copy
A check-in leaves the copy as it is, and a plain checkout refuses to overwrite it. With `--replace`,
the next checkout takes its place.

```sh
books checkout acme --by Ann --into ann --replace   # claim 2
echo 'April' >> ann/acme/ledger.csv
books checkin ann/acme
```

What's there has to be a copy of that client from one of this office's earlier claims, whoever held
it. If nothing is there, it's an ordinary checkout.

**A copy that has work which never came back is refused,** as when it was revoked with edits, or
edited after its check-in. Check it in, which puts that work in a review, and then replace it. A
change that the office copy has too doesn't count.

If it's cut off, run it again. Until then the copy may be missing, but it's never a mix of the two.
If it then says that the client is out to you, it had finished.

### When a revoked copy comes back
The accountant can revoke the claim of someone who's away. If that copy comes back after all, its
check-in leaves the office copy alone, and puts the work in a *review* folder.

```sh
books checkout acme --by Bob --into bob      # claim 3
echo 'May' >> bob/acme/ledger.csv
echo 'VAT due' > bob/acme/vat.txt
books revoke acme 3 --reason 'off sick'

books checkout acme --by Ann --into ann --replace   # claim 4
echo 'June' >> ann/acme/ledger.csv
books checkin ann/acme

books checkin bob/acme                       # exits with 4, since there's a review to look at
```

Bob's check-in ends like this, with a suffix on the folder's name:

    conflicting    ledger.csv (changed in the copy, changed in the office)
    safe to adopt  vat.txt (added)
    0 untouched, 1 safe to adopt, 1 conflicting
    To review: office/_reviews/acme-claim-3-…

A review folder has REPORT.txt, safe-to-adopt/, conflicting/office/ and conflicting/returned/.

A copy that's edited after its check-in goes to a review in the same way. A current claim can have
conflicts too, if someone has worked directly in the office. Its check-in still applies the safe
changes and ends the claim. The office keeps its version of each conflicting file, and both versions
go to a review.

### Adopting a review
```sh
books adopt office/_reviews/acme-claim-3-* --by Carol --preview           # changes nothing
books adopt office/_reviews/acme-claim-3-* --by Carol --take ledger.csv   # claim 5
```

Anyone may adopt a review while its client is in the office, and preview it at any time. Adopting
takes the client's next claim and checks it in at once.

A review's open files are its conflicts, and the safe changes that the office hadn't got when it was
made. Their returned versions are used as they now stand in the review, so you can merge two ledgers
in conflicting/returned/ first. A deletion counts as a version. `--take` and `--keep` each name one
open file, by its path in the client's folder, and can be repeated. A file gets the first of these
that fits:

| It's listed as | If |
|-|-|
| `already there` | The office has that version now |
| `kept` | `--keep` names it, so the office's version stays |
| `conflicting (in a closed folder)` | See below |
| `conflicting (changed in the office since the review)` | Its contents have, or it's been adopted from another review of that copy, even with `--take` |
| `conflicting (not decided)` | The review calls it conflicting, and `--take` doesn't name it |
| `conflicting (one side has a file where the other has a folder)` | A check-in would find that |
| `adopted` | None of those |

Nothing else in the office copy changes, and an emptied folder stays unless a file takes its place.
The review moves, whole, to `_replaced/CLIENT/claim-N-review`, where N is the new claim. Files that
still conflict go to a new review, `CLIENT-claim-N-left`, which can be adopted in turn.

From then on, what was adopted counts as checked in from that copy. If the office undoes it, the
copy doesn't offer it again. If the copy undoes it, that's new work: `--replace` refuses the copy,
and a check-in lists the file as `conflicting (changed back after its check-in)`.

A rescued review can't be adopted, and nor can one that was made before there was this command. For
those, check the client out, copy the files in, check in and remove the review. Its "safe" is as of
when it was made, so look at the office's files first.

If `adopt` is cut off, run it again. If it then says that the review isn't among the office's, the
adoption had gone through, and `status` lists whatever it left.

### Closing a year
```sh
books close acme 2026
books reopen acme 2026
```

The accountant can run these on any subfolder of an office copy, whoever checked in last, and even
while the client is out. Adding, changing or deleting a file anywhere below a closed folder is
conflicting, even for root, unless the office made the same change. Its empty folders stay as they
are. The client's own folder can't be closed.

Closing takes the write bits from the folder's mode, so `chmod a-w` closes one too. But only its
owner can do that, and a client's folders belong to whoever checked it in last. If that's a
colleague, these commands hold for check-ins and adoptions at once, and the next of those changes
the mode. Until then, people who work directly in the office have the access that they had. To hurry
that, check the client out and in.

**Other permissions protect nothing:** a check-in replaces a read-only file, or one in a folder that
only a colleague can write to.

### Private files
A file in a review shuts out whoever the office's version does. It also shuts out whoever it did
when it was lent, even if the office has since moved it, deleted it or opened it up, and it stays
that way when it's adopted. So it takes someone who can read it to adopt that review.

**A private file that's renamed within a copy can't be told from a new one,** and becomes as open as
any new file in its folder. So does a copy of it, such as an editor's backup, and so does a private
folder that's renamed. Rename those in the office instead.

### Getting a file back
A check-in keeps each office file that it replaces or deletes, at the same path under
`_replaced/CLIENT/claim-N` in the office, and says so. A program that still has one open goes on
writing to the kept file. But a file that's seen to be open or edited during the check-in goes to a
review instead. To restore a file, check the client out, copy it in, and check in:

```sh
mkdir carol && books checkout acme --by Carol --into carol
cp office/_replaced/acme/claim-5/ledger.csv carol/acme/   # the one with June in it
books checkin carol/acme
```

- No command removes these files, so clear them out now and then. They're no backup against edits
  that are made directly in the office, or against losing its disk.
- They and their folders have the permissions that they had at that check-in. If you make something
  private later, do the same in `_replaced`.
- Something in the way of that folder sends the files to a review instead.
- What a program writes to a kept file doesn't reach the office copy, and nobody is told of it.
- If the bookkeeper can't write to a colleague's file or folder, or the disk has no hard links,
  unchanged files may be kept too. But an unchanged file that's read-only is assumed not to be open
  for writing.

### Exit codes
| Exit code | Meaning |
|-|-|
| 0 | Done |
| 1 | Refused, as when the client is already out |
| 2 | A mistake on the command line |
| 3 | A file couldn't be read or written. After this or a crash, run the same command again, but see the limits below |
| 4 | There's a review folder to look at |

If `status` can't read one client, it prints `birch: can't be read` in its place, says why on
standard error, lists the rest and exits with 3.

### Known limits
- Running a command again doesn't clear exit 3 for a link or a pipe in a copy, so remove that first.
  Nor does it for a check-in or an adoption that's run from inside the office copy, so leave that
  folder first.
- A shell that's in the office copy during a check-in ends up in `_replaced`, or in a deleted folder
  if nothing was kept. What it writes there doesn't reach the office copy, so `cd` there again.
- A copy that's brought back twice gets a second review if the client went out in between and is
  still out, or was out and has come back. It also does if any file changed, in the office copy or
  in that copy. Adopting the second review can override a `--keep` in the first, so remove the one
  that you don't need.
- `--replace` over an old copy that can't be moved, such as a colleague's in a sticky folder, exits
  with 3 and leaves the client out under a new claim. Have the old copy moved away and run the
  command again, or revoke that claim.
- A new copy has the path of the one that it replaced. If an editor still shows last week's file and
  saves it there, that's a change like any other, and a check-in applies it.
- What a program writes to an old copy during or after `--replace`'s last look at it may be lost. So
  close its files first, and leave its folder.
- Work has come back once it's gone to a review, even if someone then deletes it from there. So
  `--replace` may remove the last copy of that work.

NOTES.md has the finer rules.

## What's proved
The proofs are about what the program decides, once it knows what each file holds. It goes by a hash
of the contents, and never by a timestamp.

- A client is never out under two claims. It can be claimed exactly when it isn't out, and a claim
  that has ended stays ended. No command overwrites the record of a claim, or of its ending.
- Only the current claim can replace the office copy.
- Nobody but the accountant can run `revoke`, `close` or `reopen` to any effect.
- A file is untouched exactly when the copy didn't change it. If the two sides changed it
  differently, it conflicts. Otherwise it only conflicts if it would change a closed folder, if one
  side has a file where the other has a folder, or if it was changed back after its check-in.
- A check-in undoes no change to the office's files. Each of the copy's changes is either applied or
  listed as conflicting.
- No check-in or adoption adds, changes or deletes a file in a closed folder.
- If work was checked in or adopted, and the office then goes back to the version that was lent, the
  copy doesn't offer that work again. If only the copy goes back, the file conflicts.
- An adoption follows the table above, and only replaces or deletes the very version that its review
  was compared with. Each open file that isn't kept ends up in the office copy or in the review
  that's left. A preview makes no claim and replaces no office copy.
- `--replace` only moves an old copy aside after finding no work in it that never came back, and
  only discards it after looking again. A file is such work exactly when it differs from the
  office's version, from what the copy last handed in, and from what it last sent to a review,
  counting any work that's been adopted since.

## What's only tested
**The steps before and after each of those decisions are only tested.** They are reading the command
line, finding and hashing the files, finding the closed folders, reading the right records, writing
the result to disk, and printing it. The proofs also take it that the disk's locks work, and that it
refuses to create a name that's taken.

These are only tested too:

- Of several checkouts at once, exactly one wins, even where locks don't work. Where they do, a
  check-in, an adoption or a `--replace` is safe to run while a colleague runs another command.
- The records of claims read back as they were written, and none is removed but that of an adoption
  that's undone.
- A kill, a power cut or a disk error loses no work and never mixes two copies, and running the
  command again finishes it.
- A file that's saved while a command runs isn't lost, apart from the limits above. Replaced files
  and adopted reviews are kept.
- Private files stay as private as described above, and what the program makes in the office gets
  the staff's group.
- A folder stays as the accountant last closed or reopened it, whoever owns it.
- No copy is made inside the office or another copy, and one damaged client doesn't stop `status`.

Most tests run the program on a simulated machine, and src/model.tests compares generated histories
with a plain model. The scripts in test/ use a real disk, with up to 10,000 files, and run this
page's examples. By hand, a client with 100,000 files and 2.3 GB took 12 s to check out and 21 s to
check in.

Nobody has tried a real network share, or several real user accounts. When they're run as root, the
scripts stand in for those accounts by giving files another owner or group.
