# Reviews

## 2027-01-07, at ef2f030
Tried on the built program, mostly `checkout --replace`:
- In the copy's place: a dangling link, another office's copy, a pipe for a ticket, and a read-only
  or unreadable copy. `--into` through a link, and `--into` and `--office` through the old copy.
- Names that aren't UTF-8, have a newline or are 255 bytes long; 300 nested folders; dates from 1901
  to 2440; a record that's cut short; half a copy; one office inside another.
- 156 kills and disk errors at a replacement's system calls, each followed by a retry. No copy was
  mixed, and nothing was left over. Fifteen rounds of 12 replacements at once had one winner each.
- 40,000 files in 20,000 folders, with half of them conflicting. No command took over 10 s.

Not tried: a network share, a power cut or real second accounts. Root without its capabilities stood
in for a bookkeeper, as in test/colleague.sh.

### Bugs
Both start from a new office whose acme/ledger.csv holds `v0`.

**1. A correction that undoes adopted work is ignored, and `--replace` discards it without a word.**

```sh
books checkout acme --by Ann --into ann
books revoke acme 1
echo v1 > ann/acme/ledger.csv; echo duplicate > ann/acme/inv.txt
books checkin ann/acme
books adopt office/_reviews/* --by Carol             # the office now has both changes
echo v0 > ann/acme/ledger.csv; rm ann/acme/inv.txt   # Ann sees that both were mistakes
books checkout acme --by Ann --into ann --replace
```

- Right: exit 1. README.md says that a copy is refused if it was edited after its check-in, and the
  office hasn't got those changes. A check-in should list both files as conflicting, which NOTES.md
  says of a file that's "as it was at the checkout, or lacks it again, while both its check-in and
  the office have it otherwise".
- Seen: exit 0 and "Replaced the copy from claim 1." Both mistakes are in the office and back in
  ann/acme. Checking the corrected copy in doesn't help: it lists neither file, and counts "0 safe
  to adopt, 0 conflicting".
- It happens without a revocation too. Check in, add inv.txt, check in again, adopt that review and
  delete inv.txt. A check-in then says "this copy has nothing new", and `--replace` exits with 0.
- The proved rule permits this, since the version that the claim took or checked in always counts as
  seen. The old contents survive in `_replaced`. What's lost is the correction.

**2. An old copy that can't be moved uses a claim, and leaves the client out with no copy.** This
takes a colleague's copy that has been opened up, in a shared folder with the sticky bit.

```sh
books checkout acme --by Bob --into ann; books checkin ann/acme
chmod -R a+rwX ann/acme; chown -R 4242 ann; chmod 1777 ann
setpriv --bounding-set=-all --inh-caps=-all books checkout acme --by Ann --into ann --replace
```

- Right: either it stops and uses no claim, as in rule 12, or it does what NOTES.md says of a
  colleague's copy that can't be removed, and delivers the new one with a warning.
- Seen: "ann/acme: access is denied" and exit 3, on a retry too. `status` has acme out to Ann under
  claim 2, which the message didn't mention. ann/acme is still claim 1's copy, and the new one is
  hidden in ann/.acme.books-draft. No work is lost.

### For the owner to decide
NOTES.md or README.md names the first four as gaps. Each was seen, and each could hurt.
- **A save during a replacement can be lost, with exit 0 and no warning.** A shell that sat in an
  old copy of 1.5 GB appended to ledger.csv 0.4 s after the copy was moved aside. The write
  succeeded, and its line was afterward nowhere. A larger copy leaves more time for this.
- **A file that Linux won't report as open is deleted while it's open.** With the old copy's
  ledger.csv owned by a colleague and open for appending, `--replace` exited with 0, and the next
  write was lost. By NOTES.md that would go for any file on a share. A check-in keeps such a file.
- **`--replace` can delete the last version of someone's work.** Check in a revoked copy with edits,
  and delete the edited file from its review. A second check-in calls it "safe to adopt" and points
  to that review, but doesn't put it back. `--replace` then exits with 0, and the edit is nowhere.
- **A client that's renamed while it's out can be lent twice.** After `mv office/acme
  office/acme-ltd`, Ann and Bob both had the same books, each under a claim 1.
- **The new copy has the old one's path.** If an editor still shows last week's ledger and saves it
  there, the check-in calls it safe, and a colleague's newer entries go to `_replaced`.
- **Exit 3 means "run the same command again", but two cases never clear that way.** One is a link
  or a pipe in a copy, which NOTES.md calls refused. The other is running `checkin` or `adopt` from
  inside office/acme, which ends with ".books/clients/acme/pending/tree: access is denied".
