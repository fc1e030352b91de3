# Reviews

## 2027-01-07, at ef2f030
Tried on the built program, mostly `checkout --replace`:
- In the copy's place: a dangling link, another office's copy, a pipe for a ticket, and a read-only
  or unreadable copy. `--into` through a link, and `--into` and `--office` through the old copy.
- Names that aren't UTF-8, have a newline or are 255 bytes long; 300 nested folders; dates from 1901
  to 2440; a record that's cut short; half a copy; one office inside another.
- 156 kills and disk errors at a replacement's system calls, each followed by a retry. No copy was
  mixed, and nothing was left over. Fifteen rounds of 12 replacements at once had one winner each.
- 40,000 files in 20,000 folders, with half of them conflicting. No command took over 10 s.

Not tried: a network share, a power cut or real second accounts. Root without its capabilities stood
in for a bookkeeper, as in test/colleague.sh.

### Bugs
Both start from a new office whose acme/ledger.csv holds `v0`.

**1. A correction that undoes adopted work is ignored, and `--replace` discards it without a word.**

```sh
books checkout acme --by Ann --into ann
books revoke acme 1
echo v1 > ann/acme/ledger.csv; echo duplicate > ann/acme/inv.txt
books checkin ann/acme
books adopt office/_reviews/* --by Carol             # the office now has both changes
echo v0 > ann/acme/ledger.csv; rm ann/acme/inv.txt   # Ann sees that both were mistakes
books checkout acme --by Ann --into ann --replace
```

- Right: exit 1. README.md says that a copy is refused if it was edited after its check-in, and the
  office hasn't got those changes. A check-in should list both files as conflicting, which NOTES.md
  says of a file that's "as it was at the checkout, or lacks it again, while both its check-in and
  the office have it otherwise".
- Seen: exit 0 and "Replaced the copy from claim 1." Both mistakes are in the office and back in
  ann/acme. Checking the corrected copy in doesn't help: it lists neither file, and counts "0 safe
  to adopt, 0 conflicting".
- It happens without a revocation too. Check in, add inv.txt, check in again, adopt that review and
  delete inv.txt. A check-in then says "this copy has nothing new", and `--replace` exits with 0.
- The proved rule permits this, since the version that the claim took or checked in always counts as
  seen. The old contents survive in `_replaced`. What's lost is the correction.

**2. An old copy that can't be moved uses a claim, and leaves the client out with no copy.** This
takes a colleague's copy that has been opened up, in a shared folder with the sticky bit.

```sh
books checkout acme --by Bob --into ann; books checkin ann/acme
chmod -R a+rwX ann/acme; chown -R 4242 ann; chmod 1777 ann
setpriv --bounding-set=-all --inh-caps=-all books checkout acme --by Ann --into ann --replace
```

- Right: either it stops and uses no claim, as in rule 12, or it does what NOTES.md says of a
  colleague's copy that can't be removed, and delivers the new one with a warning.
- Seen: "ann/acme: access is denied" and exit 3, on a retry too. `status` has acme out to Ann under
  claim 2, which the message didn't mention. ann/acme is still claim 1's copy, and the new one is
  hidden in ann/.acme.books-draft. No work is lost.

### For the owner to decide
NOTES.md or README.md names the first four as gaps. Each was seen, and each could hurt.
- **A save during a replacement can be lost, with exit 0 and no warning.** A shell that sat in an
  old copy of 1.5 GB appended to ledger.csv 0.4 s after the copy was moved aside. The write
  succeeded, and its line was afterward nowhere. A larger copy leaves more time for this.
- **A file that Linux won't report as open is deleted while it's open.** With the old copy's
  ledger.csv owned by a colleague and open for appending, `--replace` exited with 0, and the next
  write was lost. By NOTES.md that would go for any file on a share. A check-in keeps such a file.
- **`--replace` can delete the last version of someone's work.** Check in a revoked copy with edits,
  and delete the edited file from its review. A second check-in calls it "safe to adopt" and points
  to that review, but doesn't put it back. `--replace` then exits with 0, and the edit is nowhere.
- **A client that's renamed while it's out can be lent twice.** After `mv office/acme
  office/acme-ltd`, Ann and Bob both had the same books, each under a claim 1.
- **The new copy has the old one's path.** If an editor still shows last week's ledger and saves it
  there, the check-in calls it safe, and a colleague's newer entries go to `_replaced`.
- **Exit 3 means "run the same command again", but two cases never clear that way.** One is a link
  or a pipe in a copy, which NOTES.md calls refused. The other is running `checkin` or `adopt` from
  inside office/acme, which ends with ".books/clients/acme/pending/tree: access is denied".

## 2027-01-07, at de33e3f
The review above was mostly of `--replace`. This one tried the other commands, on the built program:
- 3,106 kills and full-disk errors at the system calls of `checkout`, `revoke`, `checkin` and
  `adopt`, with retries. They ran on a real disk, and with its exchange and then its hard links
  refused too. Each ended as an undisturbed run does, and no office copy was mixed.
- 1,500 random check-ins and adoptions over a colleague's files, in closed, unwritable and sticky
  folders. None lost a version or failed.
- Odd names for clients and files, through to `--take`; a git repository in a client; a file and a
  folder changing places; a 4.5 GB file; 1,500 claims on one client; a file that's opened over and
  over during its check-in; ACLs; and an office inside a client.

Not tried: a network share, a power cut or real second accounts. For a colleague, the files were
given to another owner, and root ran without its capabilities.

### Bugs
Each starts from a new office that's set up as in README.md, whose acme/ledger.csv holds `v0`.

**1. A private file can be read by all the staff in a review, if the office has moved it.**

```sh
mkdir -m 700 office/acme/payroll; echo salaries > office/acme/payroll/pay.csv
books checkout acme --by Ann --into ann
mv office/acme/payroll office/acme/hr                # it's as private as before
echo raise >> ann/acme/payroll/pay.csv
books checkin ann/acme
```

- Right: the review shuts the staff out of pay.csv, which they never could read. README.md says that
  a file in a check-in's review "can be read by just those who could read it in the office".
- Seen: conflicting/returned/payroll has mode 2770, and its pay.csv has 660. A colleague who's
  denied office/acme/hr/pay.csv read `salaries` and `raise` there. Nothing warns of it.
- The same goes for a revoked copy, and for a file with mode 600 that the office renamed or deleted.
  `adopt --take` then puts the file in the office copy with mode 660.

**2. Work that was adopted and then undone is called safe again, and adopting it reverses the
correction.** In bug 1 of the review above it's the copy that undoes the work. Here it's the office.

```sh
books checkout acme --by Ann --into ann; books checkin ann/acme
echo v1 > ann/acme/ledger.csv; echo duplicate > ann/acme/inv.txt
books checkin ann/acme; books adopt office/_reviews/* --by Carol
books checkout acme --by Bob --into bob              # Bob puts both mistakes right
echo v0 > bob/acme/ledger.csv; rm bob/acme/inv.txt; books checkin bob/acme
echo note > ann/acme/note.txt                        # Ann touches neither of them again
books checkin ann/acme; books adopt office/_reviews/* --by Carol
```

- Right: only note.txt is safe. README.md says that a safe change never replaces a version that the
  office "went back to after that check-in", and NOTES.md that "undone work isn't offered again".
  That's what happens if the mistakes go in with Ann's first check-in.
- Seen: all three files are "safe to adopt", and `adopt` takes them with exit 0 and no `--take`. The
  office has `v1` and the duplicate invoice again. Bob's ledger is only in `_replaced`.
- A revoked copy's adopted work is offered again in the same way.
- README.md calls that rule proved, but `afterthoughts_undo_nothing` knows only of the version that
  was checked in, and not of one that was adopted later.

**3. In a folder without the setgid bit, one new file locks the other staff out of the client.** A
client's folder that's moved into the office with `mv` doesn't get that bit.

```sh
chgrp -R 5000 office; chmod g-s office/acme          # 5000 is the staff's group, and not Ann's own
books checkout acme --by Ann --into ann
echo new > ann/acme/vat.txt; books checkin ann/acme
```

- Right: the staff can read vat.txt. NOTES.md says that new files and the records "are as open as
  the office's folder". README.md asks only that the staff can write to every folder, though its
  example happens to set the bit.
- Seen: exit 0, and vat.txt has mode 660 and Ann's own group. A colleague's `checkout` and
  `read-only` then stop with "office/acme/vat.txt: access is denied" and exit 3.
- If the office's own folder has mode 770, `init` succeeds and gives .books the accountant's own
  group. A colleague can't even run `status`.

**4. The same findings get a second review, which can override what was decided in the first.**

```sh
books checkout acme --by Ann --into ann; books revoke acme 1
echo v1 > ann/acme/ledger.csv; books checkin ann/acme
books checkout acme --by Bob --into bob
books checkin ann/acme                               # no file has changed on either side
books checkin bob/acme
```

- Right: one review. NOTES.md says that bringing the copy back "with the same findings reuses its
  review folder".
- Seen: two. README.md's `adopt office/_reviews/acme-claim-1-*` exits with 2. Once one is adopted
  with `--keep ledger.csv`, `status` still lists the other, and adopting that replaces the ledger.
- Adding an unrelated file to the office copy does it too, and then the two reports are identical.

### For the owner to decide
NOTES.md or README.md gives the rule behind each of these. Each was seen, and each could hurt.
- **Renaming a private file or folder in a copy opens it to the staff.** Ann renamed payroll (700,
  with a file of 600) to payroll-2026, and her check-in made them 2770 and 660, with exit 0. An
  editor's backup of a private file goes the same way.
- **Every check-in gives all of a client's folders to whoever ran it,** even if nothing changed.
  Only a folder's owner can `chmod` it, so the accountant then can't close or reopen a year as
  README.md shows. A private folder that the accountant shared with Ann by an ACL was left open to
  Ann alone.
- **A shell that's in office/acme during a check-in ends up in `_replaced`,** and `pwd` still says
  office/acme. What it then appended to two files, and a file that it made, never reached the office
  copy, and it altered the kept ledger. README.md warns only of files that are open.
- **Closing a year or making a folder private just before the exchange is undone, with exit 0.**
  With the check-in slowed down, the year was open again and had Ann's change, a folder of 700 was
  back to 2770, and a deleted file was back.
- **One stalled check-in makes `status` wait without a word,** so it doesn't list the other clients.
