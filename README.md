# books

Lends a client's folder to one bookkeeper for days at a time, and sorts out the work when a revoked
copy comes back. It's a Linux command. Build it with `stet release -o out/books`, and put out/ on
your PATH.

## Using it
The office is a folder that the staff's group can write to, with a subfolder for each client.

```sh
mkdir -m 2770 office && mkdir office/acme ann bob
echo 'opening balance' > office/acme/ledger.csv
export BOOKS_OFFICE=office                   # or pass --office DIR

books init                                   # whoever runs this is the accountant
books checkout acme --by Ann --into ann      # claim 1, with its copy in ann/acme
books read-only acme --into bob              # bob/acme-read-only, for looking things up
echo 'March' >> ann/acme/ledger.csv
echo 'VAT due' > ann/acme/vat.txt

books revoke acme 1 --reason 'off sick'
books checkout acme --by Bob --into bob      # claim 2
echo 'April' >> bob/acme/ledger.csv
books checkin bob/acme                       # replaces the office copy

books checkin ann/acme                       # leaves the office copy alone, and prepares a review
books status                                 # `books status acme` lists its claims
```

Ann's check-in ends like this, with another suffix on the folder's name:

    conflicting    ledger.csv (changed in the copy, changed in the office)
    safe to adopt  vat.txt (added)
    0 untouched, 1 safe to adopt, 1 conflicting
    To review: office/_reviews/acme-claim-1-…

A review folder has REPORT.txt, safe-to-adopt/, conflicting/office/ and conflicting/returned/. To
adopt work, check the client out, copy the files in, make any deletions that the report calls safe,
and check in. Then remove the review folder. "Safe" is as of that comparison, so if the client has been
checked in since, check the revoked copy in again for a fresh review.

| Exit code | Meaning |
|-|-|
| 0 | Done |
| 1 | Refused, as when the client is already out |
| 2 | A mistake on the command line |
| 3 | A file couldn't be read or written. After this or a crash, run the same command again |
| 4 | There's a review folder to look at |

NOTES.md has the finer rules.

## What's proved
- A client's ledger never has two claims out. It grants a checkout exactly when none is out, and it
  never reopens a claim or rewrites how one ended. Saving and loading it are only tested.
- The function that exchanges the office copy is only called with the current claim's number and
  token. That nothing else writes to the office copy is only tested.
- No command revokes a claim unless it's run by the user who's recorded as the accountant.
- Given the digests of the three versions, a file is untouched exactly when the copy didn't change
  it, and it conflicts whenever the two sides changed it differently. The planned merge undoes no
  change of the office's, and each change of the copy's is either in it or listed as conflicting.
  Timestamps aren't among its inputs. Hashing the files, finding a file that's in a folder's way, and
  writing the merge and the review to disk are only tested.

## What's only tested
- On a simulated machine: simultaneous checkouts have one winner; a check-in races safely with a
  revocation, a copy or another check-in; a kill, a power cut or a disk error during a checkout or a
  check-in loses nothing; an edit in the office during a check-in is kept; and generated histories
  agree with a plain model.
- On a real disk: twenty checkouts at once, misleading timestamps, open files, modes and ACLs, and
  killing the check-in of 10,000 files. By hand, a client with 100,000 files and 2.3 GB took 12 s to
  check out and 21 s to check in, in 90 MB of memory.
- Not tried: a real network share, or several real user accounts.
