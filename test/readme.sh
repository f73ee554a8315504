#!/bin/sh
# Does what README.md tells a user to do: adds the package to a new project, and ships the example.
. test/common/new-project.sh

sed -n '/^```stet$/,/^```$/{/^```/!p;}' "$package/README.md" >src/main.stet
stet release

out/main >printed
diff printed - <<'END'
Bo Ann Cy
[0, 1, 2, 2, 1, 0, 0]
accepted
rejected: row 40 repeats row 0
bob on pass 3
bob on pass 7
bob on pass 11
120 changes
4 passes in a part
bob on pass 1
11 changes
bob on pass 2
bob on pass 5
END
