#!/usr/bin/env python3
# A check-in makes every folder anew. Each has to keep its own default ACL, or its lack of one.
import errno, os, struct, subprocess, sys

DEFAULT_ACL = "system.posix_acl_default"
NO_ID = 0xFFFFFFFF

# The owner and user 1234 may do anything, the group may read, and others have no access.
entries = [(1, 7, NO_ID), (2, 7, 1234), (4, 5, NO_ID), (16, 7, NO_ID), (32, 0, NO_ID)]
acl = struct.pack("<I", 2) + b"".join(struct.pack("<HHI", *entry) for entry in entries)


def books(*words):
    subprocess.run([os.environ["PROGRAM"], "--office", "office", *words], check=True)


os.makedirs("office/acme/plain")
os.mkdir("ann")
try:
    os.setxattr("office/acme", DEFAULT_ACL, acl)
except OSError as error:
    if error.errno != errno.ENOTSUP:
        raise
    with open(os.environ["SKIP_FILE"], "w") as skip:
        skip.write("this disk has no ACLs")
    sys.exit(0)

books("init")
books("checkout", "acme", "--by", "Ann", "--into", "ann")
open("ann/acme/new", "w").close()
books("checkin", "ann/acme")
assert os.getxattr("office/acme", DEFAULT_ACL) == acl
assert "system.posix_acl_access" in os.listxattr("office/acme/new")
assert not [name for name in os.listxattr("office/acme/plain") if "acl" in name]
