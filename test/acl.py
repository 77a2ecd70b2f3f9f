#!/usr/bin/env python3
# Starts shows in set-group-ID folders that have access control lists, which the fake disk ignores.
import errno, os, struct, subprocess, sys

OWNER, USER, GROUP, NAMED_GROUP, MASK, OTHERS = 1, 2, 4, 8, 16, 32
ACCESS, DEFAULT = "system.posix_acl_access", "system.posix_acl_default"
INIT = """init --wall north:400x250 --painter Ann --gap 10 --standard-canvas 50x40
  --first-deadline 2999-05-01T18:00:00Z --turn-time 24h""".split()


# Each of the rights is an octal digit of a mode. The guest is a user outside the group.
def acl(owner, guest, group, mask, group_by_name=None):
    nobody = 0xFFFFFFFF
    named = [] if group_by_name is None else [(NAMED_GROUP, group_by_name, os.getegid())]
    entries = [(OWNER, owner, nobody), (USER, guest, 4321), (GROUP, group, nobody), *named,
               (MASK, mask, nobody), (OTHERS, 0, nobody)]
    return struct.pack("<I", 2) + b"".join(struct.pack("<HHI", *entry) for entry in entries)


def start_show(folder, kind, folder_acl):
    os.mkdir(folder)
    os.chown(folder, -1, os.getegid())
    os.chmod(folder, 0o2775)
    try:
        os.setxattr(folder, kind, folder_acl)
    except OSError as error:
        if error.errno != errno.ENOTSUP:
            raise
        print("not run, since this disk has no access control lists")
        sys.exit(0)
    for command in [INIT, ["pass", "Ann", "1"]]:
        subprocess.run([os.environ["PROGRAM"], folder, *command], check=True, umask=0o077,
                       stdout=subprocess.DEVNULL)
    return f"{folder}/turns.json"


# Each of these folders looks group-writable, but in the first only the guest may write.
for folder, folder_acl, mode in [
    ("guest", acl(7, guest=7, group=5, mask=7), 0o600),
    ("group", acl(7, guest=5, group=7, mask=7), 0o660),
    ("named", acl(7, guest=5, group=5, mask=7, group_by_name=7), 0o660),
]:
    assert os.stat(start_show(folder, ACCESS, folder_acl)).st_mode & 0o7777 == mode, folder

# A file that inherits a list lets the group read and write, and the guest do what they could.
for folder, inherited, expected in [
    ("masked", acl(7, guest=7, group=7, mask=5), acl(6, guest=4, group=6, mask=6)),
    ("reading", acl(7, guest=6, group=4, mask=7), acl(6, guest=6, group=6, mask=6)),
]:
    assert os.getxattr(start_show(folder, DEFAULT, inherited), ACCESS) == expected, folder
