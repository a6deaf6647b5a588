#!/bin/sh
# A link can't lead out of the workshop's folder.
set -eu
. "$(dirname "$0")/helpers.sh"

cd -P .
write_workshop
mkdir w/d beside
ln -s w alias
ln -s .. w/up
ln -s ../../outside.py w/d/out.py
mv w/b.py outside.py
cp outside.py w/d/in.py
for target in ../outside.py ../missing.py ../w/d/in.py up/outside.py d/out.py \
    "$PWD/outside.py" "$PWD/w/../outside.py" "$PWD/beside/../outside.py"; do
  ln -sf "$target" w/b.py
  for folder in w alias "$PWD/w" beside/../w; do expect_outside "$folder" b.py; done
done

# One that stays inside is followed.
for target in d/in.py ./d/../d//in.py "$PWD/w/d/in.py" "$PWD/w/d/../d/in.py"; do
  ln -sf "$target" w/b.py
  for folder in w alias "$PWD/w" beside/../w; do expect_exit 1 check "$folder"; done
done

# It may spell the folder as the command line does.
for folder in alias beside/../w; do
  ln -sf "$PWD/$folder/d/in.py" w/b.py
  expect_exit 1 check "$folder"
done

# So only the runtime can judge this one, and its paragraph comes first, as README.md says.
ln -sf "$PWD/beside/w/in.py" w/b.py
expect_exit 2 check w
test "$(tail -n 1 err)" = "taught: b.py leads outside the workshop's folder, through a link"

mv w/workshop.json outside.json
ln -s ../outside.json w/workshop.json
expect_outside w workshop.json
