"""What the scripts share."""
import os
import subprocess


def write(path, text):
    os.makedirs(os.path.dirname(path), exist_ok=True)
    with open(path, "w") as file:
        file.write(text)


def mend(earlier, docs, exit_code, *options):
    command = [os.environ["PROGRAM"], earlier, docs, *options]
    result = subprocess.run(command, capture_output=True, text=True, timeout=120)
    assert result.returncode == exit_code, (result.returncode, result.stdout[-500:], result.stderr)
    return result.stdout.splitlines()[-1]
