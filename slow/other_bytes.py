#!/usr/bin/env python3
"""Checks that saving other bytes than those that were packed fails a proof.

Each slip is made in a copy of the project, and `stet prove` has to refuse it for a claim's sake.
Run it when the code that saves an archive is reshaped, and reword any slip whose line has changed.
"""
import pathlib, re, shutil, subprocess, sys, tempfile

PACKING, CHANGING = "commands/packing", "commands/changing"
REFUSAL = re.compile(r"^(src/\S+): (not proved|this claim is false|error: other-route)", re.M)


def cut(module, call):
    """Hands on just the start of the archive in this call."""
    return module, call, call.replace("packed", "packed.first_items(1_000_000)")


def followed(module, line, more):
    return module, line, f"{line}; {more}"


# A slip is a list of edits, each with a module, some code in it and what takes that code's place.
SLIPS = {
    "a first pack is cut short": [cut(PACKING, "io.save_new(target, packed)")],
    "a later pack is cut short": [cut(PACKING, "save_archive(target, held.stat, packed)")],
    "a pack through a link is cut short": [cut(PACKING, "save_archive(target, none, packed)")],
    "a change is cut short": [cut(CHANGING, "save_archive(target, held.stat, packed)")],
    "a change with a backup is cut short": [cut(CHANGING, "target, held, packed, path")],
    "a whole save is handed too little": [cut("replacing", "save_whole(target, expected, packed)")],
    "a stream is handed too little": [cut("replacing", "io.save(target, packed)")],
    "a draft is handed too little": [cut("replacing", "writer.add(packed)")],
    "a draft is handed too little before a backup": [cut("backups", "writer.add(packed)")],
    "a new helper is handed too little before a backup": [
        ("backups", "  if has_temporary_name(target)",
         "  helper(target, held, packed.first_items(1_000_000), backup)\n}\n\n"
         "fn helper(target: Path, held: Found, packed: [u8], backup: Path) {\n"
         "  if has_temporary_name(target)"),
    ],
    "a draft is filled twice": [followed("replacing", "fill(edit writer)", "fill(edit writer)")],
    "a draft is left empty": [
        ("replacing", "fill(edit writer)", "if expected is not none { fill(edit writer) }"),
    ],
    "a draft is added to": [followed("replacing", "fill(edit writer)", 'writer.add("x")')],
    "a draft is written over": [
        followed("replacing", "fill(edit writer)", 'writer.rewrite(0, "x")'),
    ],
    "a draft is added to during its backup": [
        ("backups", "fn save_copy(target: Path, held: Found, backup: Path",
         "fn save_copy(target: Path, held: Found, backup: Path, edit draft: Writer"),
        ("backups", "save_copy(target, held, backup)",
         "save_copy(target, held, backup, edit writer)"),
        followed("backups", "| 0o600", 'draft.add("x")'),
    ],
    "a draft is cut short as it's put in place": [
        ("replacing", "Disk.publish(draft,",
         "_ = Disk.resize(draft, 1_000_000); Disk.publish(draft,"),
    ],
    "the disk is handed too little": [
        ("replacing", "(file, at, data)", "(file, at, data.first_items(1_000_000))"),
    ],
    "a changed archive is saved over": [
        followed(CHANGING, "change_in_turn(target, request, at_once, backup))",
                 'io.save(target, "x")'),
    ],
}


def prove(edits):
    project = pathlib.Path(__file__).resolve().parent.parent
    with tempfile.TemporaryDirectory() as folder:
        shutil.copy(project / "package.stet", folder)
        for name in "src", "proofs", "test":
            shutil.copytree(project / name, f"{folder}/{name}")

        for module, old, new in edits:
            path = pathlib.Path(folder, "src", f"{module}.stet")
            code = path.read_text()
            assert code.count(old) == 1, f"{module} doesn't have `{old}` just once"
            path.write_text(code.replace(old, new))

        return subprocess.run(
            ["stet", "prove"], cwd=folder, text=True,
            stdout=subprocess.PIPE, stderr=subprocess.STDOUT)


unedited = prove([])
assert unedited.returncode == 0, unedited.stdout

missed = 0
for title, edits in SLIPS.items():
    done = prove(edits)
    if done.returncode == 0:
        missed += 1
        print(f"STILL PROVED: {title}", flush=True)
        continue

    # It doesn't count if the edit just fails to compile.
    refusal = REFUSAL.search(done.stdout)
    assert refusal, done.stdout
    print(f"refused at {refusal[1]}: {title}", flush=True)

sys.exit(1 if missed else 0)
