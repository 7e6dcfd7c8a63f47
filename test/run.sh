#!/bin/sh
# Runs the built program, $PROGRAM, on a real disk. It starts in an empty folder.
set -eu

wording='Download the archive, unpack it anywhere, and add its folder to your path.'
mkdir -p old docs/start outside
printf '# Guide\n%s\n' "$wording" | tee old/guide.md > docs/start/setup.md

# A page that isn't UTF-8 keeps its bytes, its line ends and its permissions.
printf 'Caf\351 [guide](guide.md)\r\n' | tee old/index.md > docs/index.md
chmod 640 docs/index.md

# Symbolic links aren't followed, and a pipe isn't opened.
echo '[guide](guide.md)' > outside/page.md
ln -s ../outside/page.md docs/linked.md
ln -s ../outside docs/linked
mkfifo docs/pipe.md

"$PROGRAM" old docs > out
printf 'docs/index.md:1: guide.md -> start/setup.md\nMended 1 link in 1 page.\n' | cmp - out
printf 'Caf\351 [guide](start/setup.md)\r\n' | cmp - docs/index.md
test -n "$(find docs/index.md -perm 640)"
echo '[guide](guide.md)' | cmp - outside/page.md

"$PROGRAM" --help | grep -q usage
