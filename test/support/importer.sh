# For scripts to source. It makes an empty project that adds this package as README.md says, and
# moves there. Its src/map.bin is a map of 4 by 4, whose levels are white, black and white.

package=$PWD
folder=$(mktemp -d)
trap 'rm -rf "$folder"' EXIT

cd "$folder"
stet new . tool empty > /dev/null
stet add "$package" local/tiletex > /dev/null

white='\377\377\377\377\377\377\377\377'
black='\0\0\0\0\0\0\0\0'
printf "tiletex\\2\\4\\0\\0\\0\\4\\0\\0\\0$white$black$white" > src/map.bin

fail() {
  echo "$1"
  exit 1
}

# Takes a title, and a program on standard input. The release is out/main.
is_released() {
  cat > src/main.stet
  stet release -o out/main > log 2>&1 || fail "$1 isn't released: $(cat log)"
}

# Takes a command of stet's, a title and the name of a call. The command has to refuse the program
# on standard input, and only for that call's `require`.
is_refused_by() {
  cat > src/main.stet
  if stet "$1" > log 2>&1; then fail "$2 passes stet $1"; fi
  grep -q "unproved: Can't prove .*, which \`$3\` requires" log &&
    grep -q "rejects 1 unproved guard " log || fail "$2 is refused for another reason: $(cat log)"
}

# Runs out/main, and takes the lines that it should print.
prints() {
  found=$(out/main)
  expected=$(printf '%s\n' "$@")
  [ "$found" = "$expected" ] || fail "expected \"$expected\", but found \"$found\""
}
