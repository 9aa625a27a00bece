#!/bin/sh
# Compares the built program with `go list`, on generated //go:embed lines. Of the files that no
# platform compiles, it has to spare those that Go embeds, and no others.
set -eu
. "$(dirname "$0")/helpers/go_setup.sh"
export GODEBUG=

# Every package gets these. Go passes over most of those below odd/, when it embeds that folder.
cat > paths <<'END'
a.go
_b.go
c d.go
t/a.go
t/.b.go
t/[c].go
t/é.go
t/u/a.go
t/u/_b.go
t/u/v.go/a.go
t/_w/a.go
t2/a.go
odd/a.go
odd/_it's.go
odd/module/a.go
odd/module/u/a.go
odd/Aux.d/a.go
odd/x:y/a.go
odd/x€/a.go
odd/dot./a.go
odd/lpt1/a.go
odd/com10/a.go
odd/!#$%&()+,-=@^_{}~/a.go
END

mkdir files src
while read -r path; do
  mkdir -p "files/$(dirname "$path")"
  printf '//go:build ignore\n\npackage p\n' > "files/$path"
done < paths
echo 'module other' > files/odd/module/go.mod
ln -s ../a.go files/odd/link.go

packages=600
for n in $(seq $packages); do cp -RP files "src/p$n"; done
printf 'module m\ngo 1.22\n' > src/go.mod

awk -v packages=$packages '
  function below(n) { seed = seed * 16807 % 2147483647; return int(seed / 7) % n }
  function pick(choices,  all) { return all[1 + below(split(choices, all, "|"))] }

  function part(name,  kind, rest) {
    kind = below(12)
    rest = name ~ /^é/ ? substr(name, 3) : substr(name, 2)
    if (kind == 0) return pick("*|**|*.go|[^a]*|[!a]*|[_.]*|*[a-c].go")
    if (kind == 1) return pick("?|[a-t]|[^x]|*") rest
    if (kind == 2) return "\\" name
    return name
  }

  # Starts from a real path, or from one of its folders, so that most patterns match something.
  function pattern(  names, count, depth, text, at) {
    count = split(paths[1 + below(NR)], names, "/")
    depth = below(2) ? count : 1 + below(count)
    text = (below(3) ? "" : "all:") part(names[1])
    for (at = 2; at <= depth; at++) text = text "/" part(names[at])
    if (text !~ / / && below(2)) return text
    if (below(2)) return "`" text "`"
    gsub(/\\/, "&&", text)
    if (below(2)) sub(/\./, "\\x2e", text)
    return "\"" text "\""
  }

  function lines(  line, kind) {
    line = "//go:embed" pick(" | | |\t") pattern()
    if (!below(3)) line = line pick(" |\t|\302\240") pattern()
    line = line pick("| |\r")
    kind = below(14)
    if (kind == 0) return "/*\n" line "\n*/"
    if (kind == 1 && line !~ /`/) return "const _ = `\n" line "\n`"
    if (kind == 2) return pick("// |/|//go:embedded a.go ") line
    return pick("||\t|const _ = \047`\047\n|const _ = \"\\\"/*\"\n|// /* `\n|/* ` */\n") line
  }

  { paths[NR] = $0 }

  END {
    seed = 1
    for (n = 1; n <= packages; n++) {
      file = "src/p" n "/main.go"
      print "package p" > file
      print "import " pick("\"embed\"|_ \"embed\"|(\"os\"; e `embed`)|\"\\x65mbed\"|\"os\"") > file
      for (count = 1 + below(2); count > 0; count--) print lines() "\nvar _ embed.FS" > file
      close(file)
    }
  }' paths

# Either verdict will do where Go refuses a pattern, so those packages aren't compared.
go_list() { (cd src && go list -e -f "{{if not .Error}}$1{{end}}" $(seq -f ./p%g $packages)); }
embedded() { go_list '{{range .EmbedFiles}}src/{{$.ImportPath}}/{{.}}{{"\n"}}{{end}}' | sed 's|/m/|/|'; }
go_list 'src/{{.ImportPath}}/' | sed 's|/m/|/|' > accepted
embedded > before
test "$(wc -l < accepted)" -gt 300
test "$(wc -l < before)" -gt 400

echo 'only | linux/amd64 | |' > table
"$PROGRAM" src table > report 2> summary || test $? = 1
test "$(grep -c '^live' report)" = $packages
grep '^undecided' report | cut -f 2 | grep -Ff accepted | sort > spared
grep -v -e /main.go -e /_w/ before | sort > needed  # These two never get a dead line.
diff needed spared > differences || { head differences; wc -l differences; exit 1; }

grep '^dead' report | cut -f 2 | tr '\n' '\0' | xargs -0 rm
embedded | grep -Ff accepted | diff before -
