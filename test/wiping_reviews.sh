#!/bin/sh
# A screen can't replace a whole exercise, which would lose its reviews with no dialog. This adds a
# menu item to a copy of the project. It has to compile if it copies the exercise for a new class,
# and not if it puts that copy in the exercise's place.
set -eu

copy=$(mktemp -d)
trap 'rm -rf "$copy"' EXIT
mkdir "$copy/site"
cp -R package.stet saved "$copy"
cp -R site/src site/public site/index.html site/style.css "$copy/site"

compiles_with() {
  shelf=site/src/screens/shelf.stet
  item="<menus.MenuItem on.click={$1}>\"Start afresh\"</menus.MenuItem>"
  sed "s|^      </menus.Menu>|        $item\n&|" "$shelf" > "$copy/$shelf"
  (cd "$copy" && stet check)
}

compiles_with 'course.add(exercise.for_new_class())'
if compiles_with 'course.change(id, it => it = it.for_new_class())'; then
  echo "A menu item that wipes an exercise's reviews was accepted." >&2
  exit 1
fi
