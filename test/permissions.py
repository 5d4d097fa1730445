#!/usr/bin/env python3
# Checks on a real disk that the built program, $PROGRAM, never changes who may use FOLDER.
# The simulated disk has no access lists, and lets a program set any group.
import itertools, os, shutil, struct, subprocess

ACCESS, DEFAULT = "system.posix_acl_access", "system.posix_acl_default"
demo = os.path.join(os.path.dirname(__file__), "..", "demo")
program = os.environ["PROGRAM"]
is_root = os.geteuid() == 0
other_group = 60 if is_root else max(os.getgroups() + [os.getegid()])
os.umask(0o022)


# Lets one more user read the folder, or what's made in it, and gives its group nothing.
def add_reader(path, name, user):
    entries = [(1, 7, -1), (2, 5, user), (4, 0, -1), (16, 5, -1), (32, 0, -1)]
    packed = b"".join(struct.pack("<HHi", *entry) for entry in entries)
    os.setxattr(path, name, struct.pack("<I", 2) + packed)


def access(path):
    stat = os.stat(path)
    names = {ACCESS, DEFAULT} & set(os.listxattr(path))
    lists = {name: os.getxattr(path, name) for name in names}
    return oct(stat.st_mode), stat.st_uid, stat.st_gid, lists


def rebase(out, *options, prefix=()):
    command = [*prefix, program, "rebase", f"{demo}/changes.txt", "cave.lvl", "-o", out, *options]
    return subprocess.run(command, capture_output=True, text=True)


def make_game():
    shutil.rmtree("above", ignore_errors=True)
    os.makedirs("above/game")


build = [program, "build", f"{demo}/sets.txt", f"{demo}/cave.txt", "-o", "cave.lvl"]
subprocess.run(build, check=True, capture_output=True)

for mode, group, lists, is_passed_on, is_empty in itertools.product(
    [0o700, 0o750, 0o2775, 0o1777],
    [os.getegid(), other_group],
    [[], [ACCESS], [DEFAULT], [ACCESS, DEFAULT]],
    [False, True],
    [False, True],
):
    make_game()
    if not is_empty:
        shutil.copy("cave.lvl", "above/game/old.lvl")
    os.chown("above/game", -1, group)
    for name in lists:
        add_reader("above/game", name, 1001)
    os.chmod("above/game", mode)

    # The folder above may pass on a list and a group that FOLDER doesn't have.
    if is_passed_on:
        add_reader("above", DEFAULT, 1002)
        os.chown("above", -1, other_group)
        os.chmod("above", 0o2755)

    before = access("above/game")
    run = rebase("above/game", *([] if is_empty else ["--overwrite"]))
    assert (run.returncode, run.stderr) == (0, ""), run
    assert access("above/game") == before, (before, access("above/game"))
    assert os.listdir("above") == ["game"] and os.listdir("above/game") == ["cave.lvl"]

    # A level gets what any new file there does.
    open("above/game/new", "w").close()
    assert access("above/game/cave.lvl") == access("above/game/new")

# Without root's privileges, a group that the user isn't in can only be inherited.
if is_root and shutil.which("setpriv"):
    unprivileged = ["setpriv", "--bounding-set=-all", "--inh-caps=-all"]
    make_game()
    os.chown("above/game", -1, other_group)
    before = access("above/game")
    run = rebase("above/game", prefix=unprivileged)
    assert run.returncode == 3 and "its group can't be kept" in run.stderr, run
    assert access("above/game") == before
    assert os.listdir("above") == ["game"] and os.listdir("above/game") == []

    os.chown("above", -1, other_group)
    os.chmod("above", 0o2755)
    for _ in range(2):
        assert rebase("above/new", "--overwrite", prefix=unprivileged).returncode == 0
        assert access("above/new") == ("0o42755", 0, other_group, {})
