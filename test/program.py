"""How the large*.py scripts write the two files, and run the built program on them."""
import os
import subprocess


def write_files(figure_rows, change_rows=()):
    for name, heading, rows in (
        ("figures.csv", "year,code,name,population", figure_rows),
        ("changes.csv", "date,change,old_code,old_name,new_code,new_name", change_rows),
    ):
        with open(name, "w") as file:
            file.write("\n".join([heading, *rows]) + "\n")


def compare(*options, exit_code=0, seconds=60):
    """Compares 2010 with 2020, and returns the lines of standard output and of standard error."""
    command = [os.environ["PROGRAM"], "figures.csv", "changes.csv", "--from", "2010", "--to", "2020"]
    done = subprocess.run([*command, *options], capture_output=True, text=True, timeout=seconds)
    assert done.returncode == exit_code, done.stderr
    return done.stdout.splitlines(), done.stderr.splitlines()
