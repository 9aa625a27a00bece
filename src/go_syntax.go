// The Go side of go_syntax.stet. stet adds its types and a main function to this package.
package main

import (
	"context"
	"errors"
	"fmt"
	"go/build/constraint"
	"go/parser"
	"go/token"
	"strconv"
	"strings"
	"unicode"
)

func Classify(line string) LineKind {
	switch {
	case constraint.IsGoBuild(line):
		return LineKindGoBuild
	case constraint.IsPlusBuild(line):
		return LineKindPlusBuild
	}
	return LineKindComment
}

func ParseConstraint(_ context.Context, line string, maxDepth Int) (Condition, error) {
	expr, err := constraint.Parse(line)
	if err != nil {
		return nil, err
	}
	if constraint.IsPlusBuild(line) && hidesBadTerm(line, expr) {
		return nil, errors.New("a term is missing or isn't a build tag")
	}
	if depth(expr) > maxDepth {
		return nil, nil
	}
	return toCondition(expr), nil
}

func depth(expr constraint.Expr) Int {
	switch expr := expr.(type) {
	case *constraint.NotExpr:
		return 1 + depth(expr.X)
	case *constraint.AndExpr:
		return 1 + max(depth(expr.X), depth(expr.Y))
	case *constraint.OrExpr:
		return 1 + max(depth(expr.X), depth(expr.Y))
	}
	return 1
}

// hidesBadTerm reports whether a +build line is malformed. Go's parser doesn't say so, but puts
// the tag "ignore" in place of each bad term, which would make the file look dead.
func hidesBadTerm(line string, expr constraint.Expr) bool {
	_, terms, _ := strings.Cut(line, "+build")
	isSeparator := func(r rune) bool { return r == ',' || unicode.IsSpace(r) }
	written := 0
	for _, term := range strings.FieldsFunc(terms, isSeparator) {
		if term == "ignore" || term == "!ignore" {
			written++
		}
	}

	parsed := 0
	expr.Eval(func(tag string) bool { // Eval visits every tag.
		if tag == "ignore" {
			parsed++
		}
		return false
	})
	return parsed != written
}

func toCondition(expr constraint.Expr) Condition {
	switch expr := expr.(type) {
	case *constraint.TagExpr:
		return ConditionTag{expr.Tag}
	case *constraint.NotExpr:
		return ConditionNegated{toCondition(expr.X)}
	case *constraint.AndExpr:
		return ConditionBoth{toCondition(expr.X), toCondition(expr.Y)}
	case *constraint.OrExpr:
		return ConditionEither{toCondition(expr.X), toCondition(expr.Y)}
	}
	panic(fmt.Sprintf("unknown kind of expression: %T", expr))
}

func ParsePreamble(_ context.Context, source []byte) (Preamble, error) {
	file, err := parser.ParseFile(token.NewFileSet(), "", source, parser.ImportsOnly)
	if err != nil {
		return Preamble{}, errors.New(strings.ToValidUTF8(err.Error(), "?"))
	}
	preamble := Preamble{PackageName: file.Name.Name}
	for _, spec := range file.Imports {
		if path, _ := strconv.Unquote(spec.Path.Value); path == "C" {
			preamble.ImportsC = true
		}
	}
	return preamble, nil
}
