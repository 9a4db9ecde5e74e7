"""What the scripts share. They try the built program, $PROGRAM."""
import contextlib
import os
import resource
import subprocess
import tempfile


def run(*arguments):
    command = [os.environ["PROGRAM"], *arguments]
    return subprocess.run(command, check=True, stdout=subprocess.PIPE, text=True).stdout


def records(csv):
    return [line.split(",") for line in csv.splitlines()[1:]]


def write(name, text):
    with open(name, "w") as file:
        file.write(text)


class CpuTime:
    """The seconds that the commands in a `with` block took: `user`, and with the kernel's, `total`."""

    def __enter__(self):
        self.before = resource.getrusage(resource.RUSAGE_CHILDREN)
        return self

    def __exit__(self, *_):
        after = resource.getrusage(resource.RUSAGE_CHILDREN)
        self.user = after.ru_utime - self.before.ru_utime
        self.total = self.user + after.ru_stime - self.before.ru_stime


@contextlib.contextmanager
def own_folder():
    """Runs a check in an empty folder, so that it can't lean on another's files."""
    outside = os.getcwd()
    with tempfile.TemporaryDirectory(dir=outside) as folder:
        os.chdir(folder)
        try:
            yield
        finally:
            os.chdir(outside)
