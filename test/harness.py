"""What the Python scripts here share. Each starts in an empty folder, with the built program in $PROGRAM."""
import dataclasses
import itertools
import os
import pathlib
import resource
import subprocess
import time

PROGRAM = os.environ["PROGRAM"]
README = (pathlib.Path(__file__).resolve().parent.parent / "README.md").read_text()
SECONDS = 60  # No command may take longer. A script that's about speed sets a tighter limit.


@dataclasses.dataclass
class Done:
    output: str
    errors: str
    seconds: float
    cpu_seconds: float  # A busy machine changes this little.


def run(command, text="", exit_code=0, seconds=SECONDS, cpu_seconds=None):
    """Runs a command with this input, prints its time, and checks its exit code and its limits."""

    def limit_cpu():
        resource.setrlimit(resource.RLIMIT_CPU, (cpu_seconds, cpu_seconds))

    started, cpu_before = time.monotonic(), sum(os.times()[2:4])
    process = subprocess.run(
        command, input=text, timeout=seconds, preexec_fn=limit_cpu if cpu_seconds else None, capture_output=True, text=True
    )
    done = Done(process.stdout, process.stderr, time.monotonic() - started, sum(os.times()[2:4]) - cpu_before)
    print(f"{done.seconds:5.2f} s  {' '.join(command[1:])}", flush=True)
    assert process.returncode == exit_code, f"{command} exits with {process.returncode}: {done.errors}"
    return done


def put_program_on_path():
    """Lets a line of shell call the program `cardgraph`, as README.md does."""
    os.symlink(PROGRAM, "cardgraph")
    os.environ["PATH"] = os.getcwd() + os.pathsep + os.environ["PATH"]


def shell(line, exit_code=0):
    return run(["sh", "-c", line], exit_code=exit_code).output


def batch_of(changes):
    return "\n".join([*changes, "end"])


class Store:
    """A new, empty store. Each command on it has to finish in this many seconds."""

    folders = (f"game{n}" for n in itertools.count())

    def __init__(self, seconds=SECONDS):
        self.folder, self.seconds = next(Store.folders), seconds
        self.run("init")

    def run(self, *arguments, **options):
        return run([PROGRAM, self.folder, *arguments], **{"seconds": self.seconds, **options})

    def commit(self, changes, **options):
        return self.run("commit", text=batch_of(changes), **options)

    def query(self, *arguments, **options):
        """Returns the lines that it prints."""
        return self.run(*arguments, **options).output.splitlines()

    def start(self, *arguments):
        """Starts a command that the caller will kill, or stop reading from."""
        return subprocess.Popen([PROGRAM, self.folder, *arguments], stdout=subprocess.PIPE, text=True)


def along(names):
    """Pairs each name with the next."""
    return list(zip(names, names[1:]))
