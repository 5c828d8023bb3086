#!/usr/bin/env python3
"""Runs the example in README.md, and checks that it prints what its comments show. It takes over a
minute, and needs port 8080. Run it from the project's top."""
import re
import subprocess

with open("README.md", encoding="utf-8") as readme:
    script = "".join(re.findall(r"```sh\n(.*?)```", readme.read(), re.DOTALL))

# A reply may go on in a second comment, which is indented.
shown = re.findall(r"^# (.*)", script.replace("\n#   ", ""), re.MULTILINE)


def pattern(reply):
    """… stands for any text. The times differ, and a count of seconds may be a little off."""
    text = re.escape(reply).replace("…", ".*")
    text = re.sub(r'2027\\-03[^"]*', "[-0-9T:Z]+", text)
    text = text.replace('"seconds_left":60', '"seconds_left":(60|59)')
    return text.replace('"used_seconds":65', '"used_seconds":(65|66)')


# The service is stopped even if a command fails.
command = ["bash", "-ec", "trap 'kill $! 2>/dev/null || true' EXIT\n" + script]
printed = subprocess.run(command, check=True, stdout=subprocess.PIPE, text=True).stdout.splitlines()
assert len(printed) == len(shown), printed
for reply, line in zip(shown, printed):
    assert re.fullmatch(pattern(reply), line), (reply, line)
print(f"All {len(shown)} replies are as shown.")
