#!/usr/bin/env python3
"""Runs README.md's first program, and its example of using an id again, as they're written."""
import re
import shutil
import subprocess
import tempfile
from pathlib import Path

PROGRAM = """
import grants
import outbox { CampaignId, Draft, Outbox }

const promo = CampaignId(1)

fn at(hour: Int) -> Moment { Moment.epoch() + 1h * hour }

fn drafts(text: Str, hour: Int) -> List<Draft> { [Draft { due: at(hour), recipient: "+234", text }] }

fn load(edit box: Outbox, now: Moment, todays_drafts: [Draft]) {
EXAMPLE
}

fn main() {
  [folder, ending] = Env.args() else panic("usage: readme EMPTY_FOLDER ENDING")
  var box = Outbox.open(grants.writable("{folder}"))
  box.set_deadline(promo, at(12))
  _ = box.accept(promo, drafts("A", 11))
  if "{ending}" == "claim" { _ = box.claim_due(at(13), 9) }
  if "{ending}" == "pause" { box.pause(promo) }
  if "{ending}" == "cancel" { box.cancel(promo) }

  load(edit box, at(24), drafts("B", 24))
  Console.print(box.claim_due(at(24), 9).map(sent => sent.text).join(" "))
}
"""


def blocks_under(heading):
    section = Path("README.md").read_text().split(f"\n## {heading}\n")[1].split("\n## ")[0]
    return re.findall(r"```\w+\n(.*?)```", section, re.S)


def shell(script, folder):
    return subprocess.check_output(["sh", "-ec", script], cwd=folder, text=True)


def check_first_program():
    setup, program, commands, printed = blocks_under("A first program")
    *grants, run = commands.splitlines()
    with tempfile.TemporaryDirectory() as top:
        shutil.copytree(".", f"{top}/outbox", ignore=shutil.ignore_patterns(".git", "tmp", "test"))
        shell(setup, top)
        sender = Path(top, "sender")
        (sender / "src/main.stet").write_text(program)
        shell("\n".join(grants), sender)
        output = shell(run, sender)

    assert output == printed, f"the first program printed {output!r}"


def check_using_an_id_again():
    [example] = blocks_under("Using an id again")
    indented = "\n".join("  " + line for line in example.splitlines())
    Path("tmp").mkdir(exist_ok=True)
    Path("tmp/readme.stet").write_text(PROGRAM.replace("EXAMPLE", indented))
    subprocess.run(["stet", "build", "tmp/readme.stet", "--dev", "-o", "tmp/readme"], check=True)

    for ending in ["claim", "cancel", "outage", "pause"]:
        with tempfile.TemporaryDirectory(dir="tmp") as folder:
            sent = subprocess.check_output(["tmp/readme", folder, ending], text=True).strip()

        assert sent == "B", f"after yesterday's {ending}, the claim gave {sent!r}"


check_first_program()
check_using_an_id_again()
