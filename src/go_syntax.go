// The Go side of go_syntax.stet. stet adds its types and a main function to this package.
package main

import (
	"context"
	"errors"
	"fmt"
	"go/ast"
	"go/build/constraint"
	"go/parser"
	"go/scanner"
	"go/token"
	"path"
	"slices"
	"strconv"
	"strings"
	"unicode"
	"unicode/utf8"
)

func Classify(line string) LineKind {
	switch {
	case constraint.IsGoBuild(line):
		return LineKindGoBuild
	case constraint.IsPlusBuild(line):
		return LineKindPlusBuild
	}
	return LineKindComment
}

func ParseConstraint(_ context.Context, line string, maxDepth Int) (Condition, error) {
	expr, err := constraint.Parse(line)
	if err != nil {
		return nil, err
	}
	if constraint.IsPlusBuild(line) && hidesBadTerm(line, expr) {
		return nil, errors.New("a term is missing or isn't a build tag")
	}
	if depth(expr) > maxDepth {
		return nil, nil
	}
	return toCondition(expr), nil
}

func depth(expr constraint.Expr) Int {
	switch expr := expr.(type) {
	case *constraint.NotExpr:
		return 1 + depth(expr.X)
	case *constraint.AndExpr:
		return 1 + max(depth(expr.X), depth(expr.Y))
	case *constraint.OrExpr:
		return 1 + max(depth(expr.X), depth(expr.Y))
	}
	return 1
}

// hidesBadTerm reports whether a +build line is malformed. Go's parser doesn't say so, but puts
// the tag "ignore" in place of each bad term, which would make the file look dead.
func hidesBadTerm(line string, expr constraint.Expr) bool {
	_, terms, _ := strings.Cut(line, "+build")
	isSeparator := func(r rune) bool { return r == ',' || unicode.IsSpace(r) }
	written := 0
	for _, term := range strings.FieldsFunc(terms, isSeparator) {
		if term == "ignore" || term == "!ignore" {
			written++
		}
	}

	parsed := 0
	expr.Eval(func(tag string) bool { // Eval visits every tag.
		if tag == "ignore" {
			parsed++
		}
		return false
	})
	return parsed != written
}

func toCondition(expr constraint.Expr) Condition {
	switch expr := expr.(type) {
	case *constraint.TagExpr:
		return ConditionTag{expr.Tag}
	case *constraint.NotExpr:
		return ConditionNegated{toCondition(expr.X)}
	case *constraint.AndExpr:
		return ConditionBoth{toCondition(expr.X), toCondition(expr.Y)}
	case *constraint.OrExpr:
		return ConditionEither{toCondition(expr.X), toCondition(expr.Y)}
	}
	panic(fmt.Sprintf("unknown kind of expression: %T", expr))
}

func ParsePreamble(_ context.Context, source []byte) (Preamble, error) {
	file, err := parser.ParseFile(token.NewFileSet(), "", source, parser.ImportsOnly)
	if err != nil {
		return Preamble{}, errors.New(strings.ToValidUTF8(err.Error(), "?"))
	}
	return Preamble{PackageName: file.Name.Name, ImportsC: imports(file, "C")}, nil
}

func imports(file *ast.File, wanted string) bool {
	return slices.ContainsFunc(file.Imports, func(spec *ast.ImportSpec) bool {
		imported, _ := strconv.Unquote(spec.Path.Value)
		return imported == wanted
	})
}

func EmbedPatterns(source []byte) []string {
	files := token.NewFileSet()
	file, err := parser.ParseFile(files, "", source, parser.ImportsOnly)
	if err == nil && !imports(file, "embed") {
		return nil
	}

	var patterns []string
	var tokens scanner.Scanner
	tokens.Init(files.AddFile("", -1, len(source)), source, nil, scanner.ScanComments)
	for {
		_, kind, text := tokens.Scan()
		if kind == token.EOF {
			return patterns
		}
		if kind == token.COMMENT {
			patterns = append(patterns, patternsIn(text)...)
		}
	}
}

// patternsIn reads a comment as ast.ParseDirective does, which only came with Go 1.26. If a quote
// is malformed, it keeps the patterns before it.
func patternsIn(comment string) (patterns []string) {
	directive, rest := cutWord(comment)
	if directive != "//go:embed" {
		return nil
	}
	for rest != "" {
		pattern, after := cutWord(rest)
		if rest[0] == '"' || rest[0] == '`' {
			quoted, err := strconv.QuotedPrefix(rest)
			if err != nil {
				break
			}
			pattern, _ = strconv.Unquote(quoted)
			after = strings.TrimLeftFunc(rest[len(quoted):], unicode.IsSpace)
		}
		if utf8.ValidString(pattern) { // Go refuses any other.
			patterns = append(patterns, pattern)
		}
		rest = after
	}
	return patterns
}

// cutWord returns what's before the first run of spaces, and what's after it.
func cutWord(text string) (word, rest string) {
	end := strings.IndexFunc(text, unicode.IsSpace)
	if end < 0 {
		return text, ""
	}
	return text[:end], strings.TrimLeftFunc(text[end:], unicode.IsSpace)
}

func MatchingNames(pattern string, names []string) []string {
	return slices.DeleteFunc(names, func(name string) bool {
		isMatch, _ := path.Match(pattern, name)
		return !isMatch
	})
}
