# Builds the library for C in the folder $work, which is removed when the script ends. A script
# sources this from the package's folder.

work=$(mktemp -d)
trap 'rm -rf "$work"' EXIT

stet build --lib c tomo.stet -o "$work/lib"
mkdir "$work/bin"
PATH="$work/bin:$PATH"

# Compiles each of these C files against the library, into a command of the same name.
compile() {
  for source in "$@"; do
    cc -O2 -Wall -Wextra -Werror -I"$work/lib" "$source" "$work/lib/libtomo.a" -pthread -lm \
      -o "$work/bin/$(basename "$source" .c)"
  done
}
