"""Starts the built program, $PROGRAM, for the Python scripts. Each runs in an empty folder."""
import os
import subprocess

PROGRAM = os.environ["PROGRAM"]


def on_cores(cores):
    return {**os.environ, "STET_CORES": str(cores)}


def start(command, cores=4, **options):
    """Starts a command, in which the program gets this many cores. The options are Popen's."""
    return subprocess.Popen(command, env=on_cores(cores), **options)


def output_of(*arguments, cores=4, **options):
    """Returns what the program prints, once it has succeeded. The options are check_output's."""
    command = [PROGRAM, *arguments]
    return subprocess.check_output(command, env=on_cores(cores), timeout=20, **options)
