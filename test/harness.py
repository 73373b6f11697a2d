"""What the scripts share: running the built program, and reading its examples. It isn't a test."""
import collections
import os
import re
import resource
import subprocess

Run = collections.namedtuple("Run", "code report seconds kilobytes")

OUTCOME = re.compile(
    r"screen: (\S+) .*(?:\n +captured by line (\d+).*)?(?:\n +stolen from line (\d+))?"
)


def run(*arguments, text="", cpu_seconds=None, keeps=lambda line: True):
    """Gives the program `text` as its input, and fails if it's stopped, as it is at `cpu_seconds`.
    The report has just the lines that pass `keeps`. A script that compares memory has to keep few,
    since a program's peak is never less than that of the script that starts it."""

    def limit_cpu():
        resource.setrlimit(resource.RLIMIT_CPU, (cpu_seconds, cpu_seconds))

    with subprocess.Popen(
        [os.environ["PROGRAM"], *arguments],
        stdin=subprocess.PIPE,
        stdout=subprocess.PIPE,
        text=True,
        preexec_fn=limit_cpu if cpu_seconds else None,
    ) as program:
        program.stdin.write(text)  # The program reads it all before it prints anything.
        program.stdin.close()
        report = "".join(filter(keeps, program.stdout))
        _, status, usage = os.wait4(program.pid, 0)
    code, seconds = os.waitstatus_to_exitcode(status), usage.ru_utime + usage.ru_stime
    assert code >= 0, f"{text}\n{arguments} was stopped by signal {-code} after {seconds:.1f} s"
    return Run(code, report, seconds, usage.ru_maxrss)


def outcomes(text, cpu_seconds):
    """Checks a release with --all. Returns each example's link, and the lines of the pattern that
    captures it and of the one that it's stolen from. A line that isn't there is empty."""
    code, report, _, _ = run("--all", "-", text=text, cpu_seconds=cpu_seconds)
    assert code == int("wrong screen" in report or "no screen" in report), text
    return OUTCOME.findall(report)
