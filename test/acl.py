#!/usr/bin/env python3
# A check-in makes every folder anew. Each has to keep its own default ACL, or its lack of one.
import errno, glob, os, pathlib, shutil, struct, subprocess, sys

DEFAULT_ACL = "system.posix_acl_default"
NO_ID = 0xFFFFFFFF

# The owner and user 1234 may do anything, the group may read, and others have no access.
entries = [(1, 7, NO_ID), (2, 7, 1234), (4, 5, NO_ID), (16, 7, NO_ID), (32, 0, NO_ID)]
acl = struct.pack("<I", 2) + b"".join(struct.pack("<HHI", *entry) for entry in entries)


def books(*words, code=0):
    assert subprocess.run([os.environ["PROGRAM"], "--office", "office", *words]).returncode == code


os.makedirs("office/acme/plain")
os.mkdir("ann")
try:
    os.setxattr("office/acme", DEFAULT_ACL, acl)
except OSError as error:
    if error.errno != errno.ENOTSUP:
        raise
    with open(os.environ["SKIP_FILE"], "w") as skip:
        skip.write("this disk has no ACLs")
    sys.exit(0)

books("init")
books("checkout", "acme", "--by", "Ann", "--into", "ann")
open("ann/acme/new", "w").close()
books("checkin", "ann/acme")
assert os.getxattr("office/acme", DEFAULT_ACL) == acl
assert "system.posix_acl_access" in os.listxattr("office/acme/new")
assert not [name for name in os.listxattr("office/acme/plain") if "acl" in name]

# An ACL keeps the group out of a folder whose mode seems to let it in. The office loses that folder
# after the review, so the review that an adoption leaves can't copy it.
entries = [(1, 7, NO_ID), (2, 7, 1234), (4, 0, NO_ID), (16, 7, NO_ID), (32, 0, NO_ID)]
acl = struct.pack("<I", 2) + b"".join(struct.pack("<HHI", *entry) for entry in entries)
os.makedirs("office/birch/payroll")
os.setxattr("office/birch/payroll", "system.posix_acl_access", acl)
pathlib.Path("office/birch/payroll/pay").write_text("first")
books("checkout", "birch", "--by", "Ann", "--into", "ann")
books("revoke", "birch", "1")
pathlib.Path("ann/birch/payroll/pay").write_text("Ann")
books("checkin", "ann/birch", code=4)
shutil.rmtree("office/birch/payroll")
books("adopt", glob.glob("office/_reviews/*")[0], "--by", "Carol", code=4)
left = "office/_reviews/birch-claim-2-left/conflicting/returned/payroll/pay"
assert os.stat(left).st_mode & 0o077 == 0
