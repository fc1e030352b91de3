#!/usr/bin/env python3
# A check-in makes every folder anew. Each has to keep its own default ACL, or its lack of one.
import errno, glob, os, pathlib, shutil, struct, subprocess, sys

DEFAULT_ACL = "system.posix_acl_default"
NO_ID = 0xFFFFFFFF

# The owner and user 1234 may do anything, the group may read, and others have no access.
entries = [(1, 7, NO_ID), (2, 7, 1234), (4, 5, NO_ID), (16, 7, NO_ID), (32, 0, NO_ID)]
acl = struct.pack("<I", 2) + b"".join(struct.pack("<HHI", *entry) for entry in entries)


def books(*words, code=0):
    assert subprocess.run([os.environ["PROGRAM"], "--office", "office", *words]).returncode == code


os.makedirs("office/acme/plain")
os.mkdir("ann")
try:
    os.setxattr("office/acme", DEFAULT_ACL, acl)
except OSError as error:
    if error.errno != errno.ENOTSUP:
        raise
    with open(os.environ["SKIP_FILE"], "w") as skip:
        skip.write("this disk has no ACLs")
    sys.exit(0)

books("init")
books("checkout", "acme", "--by", "Ann", "--into", "ann")
open("ann/acme/new", "w").close()
books("checkin", "ann/acme")
assert os.getxattr("office/acme", DEFAULT_ACL) == acl
assert "system.posix_acl_access" in os.listxattr("office/acme/new")
assert not [name for name in os.listxattr("office/acme/plain") if "acl" in name]

# An ACL keeps the group out of a folder whose mode seems to let it in. The office loses that folder
# after the review, so the review that an adoption leaves can't copy it.
entries = [(1, 7, NO_ID), (2, 7, 1234), (4, 0, NO_ID), (16, 7, NO_ID), (32, 0, NO_ID)]
acl = struct.pack("<I", 2) + b"".join(struct.pack("<HHI", *entry) for entry in entries)
os.makedirs("office/birch/payroll")
os.setxattr("office/birch/payroll", "system.posix_acl_access", acl)
pathlib.Path("office/birch/payroll/pay").write_text("first")
books("checkout", "birch", "--by", "Ann", "--into", "ann")
books("revoke", "birch", "1")
pathlib.Path("ann/birch/payroll/pay").write_text("Ann")
books("checkin", "ann/birch", code=4)
shutil.rmtree("office/birch/payroll")
books("adopt", glob.glob("office/_reviews/*")[0], "--by", "Carol", code=4)
left = "office/_reviews/birch-claim-2-left/conflicting/returned/payroll/pay"
assert os.stat(left).st_mode & 0o077 == 0

# The first review and the adopted file get that folder's ACL from when it was lent.
ACCESS_ACL = "system.posix_acl_access"
os.makedirs("office/cedar/payroll")
pathlib.Path("office/cedar/payroll/pay").write_text("first")
pathlib.Path("office/cedar/bonus").write_text("first")
for path in ["payroll", "bonus"]:
    os.setxattr(f"office/cedar/{path}", ACCESS_ACL, acl)
books("checkout", "cedar", "--by", "Ann", "--into", "ann")
os.rename("office/cedar/payroll", "office/cedar/hr")
os.remove("office/cedar/bonus")
for path in ["payroll/pay", "bonus"]:
    pathlib.Path(f"ann/cedar/{path}").write_text("Ann")
books("checkin", "ann/cedar", code=4)
[review] = glob.glob("office/_reviews/cedar-*")
for path in ["payroll", "bonus"]:
    assert os.getxattr(f"{review}/conflicting/returned/{path}", ACCESS_ACL) == acl
books("adopt", review, "--by", "Carol", "--take", "payroll/pay", "--take", "bonus")
for path in ["payroll", "bonus"]:
    assert os.getxattr(f"office/cedar/{path}", ACCESS_ACL) == acl

# Closing a folder changes its ACL, but not who can read it. So its files aren't made any stricter.
books("checkout", "cedar", "--by", "Ann", "--into", "ann", "--replace")
os.chmod("office/cedar/payroll", 0o550)
pathlib.Path("ann/cedar/payroll/pay").write_text("too late")
books("checkin", "ann/cedar", code=4)
[kept] = glob.glob("office/_reviews/cedar-*/conflicting/returned/payroll/pay")
assert os.stat(kept).st_mode == os.stat("office/cedar/payroll/pay").st_mode
