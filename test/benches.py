"""Builds and runs the programs in bench/, for the scripts beside it. It isn't a test itself."""
import re
import subprocess
import tempfile

MAX_MEGABYTES = 40
MAX_GROWTH_MEGABYTES = 3


class Bench:
    def __init__(self, name):
        self.program = f"tmp/bench-{name}"
        subprocess.run(["stet", "build", f"bench/{name}.stet", "-o", self.program], check=True)

    def run(self, *numbers):
        """Runs it in an empty folder on the real disk, and returns its Report."""
        with tempfile.TemporaryDirectory(dir="tmp") as folder:
            # A process's peak starts at its parent's size, so a shell stands between it and Python.
            command = f"{self.program} {folder} {' '.join(map(str, numbers))}; exit $?"
            text = subprocess.check_output(command, shell=True, text=True)

        print(text)
        return Report(text)


class Report:
    def __init__(self, text):
        self.text = text
        self.peak_megabytes = self._number("peak memory", "KB") / 1024

    def seconds(self, name):
        return self._number(name, "ms") / 1000

    def _number(self, name, unit):
        return float(re.search(rf"^{name}: ([\d.]+) {unit}$", self.text, re.M)[1])


def check_memory_is_flat(light, heavy):
    """Expects a heavy load's report to show little memory, and little more than a light one's."""
    before, after = light.peak_megabytes, heavy.peak_megabytes
    assert after < MAX_MEGABYTES and after - before < MAX_GROWTH_MEGABYTES, light.text + heavy.text
