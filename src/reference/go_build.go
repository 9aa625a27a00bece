// The Go side of go_build.stet. stet adds its types and a main function to this package.
package main

import (
	"fmt"
	"go/build"
	"io"
	"io/fs"
	"slices"
	"testing/fstest"
)

func Compiles(name, source, goos, goarch string, tags []string) bool {
	disk := fstest.MapFS{name: {Data: []byte(source)}}
	context := build.Context{
		GOOS:       goos,
		GOARCH:     goarch,
		Compiler:   "gc",
		CgoEnabled: slices.Contains(tags, "cgo"),
		BuildTags:  tags,
		IsDir:      func(string) bool { return true },
		OpenFile:   func(string) (io.ReadCloser, error) { return disk.Open(name) },
		ReadDir: func(string) ([]fs.FileInfo, error) {
			info, err := disk.Stat(name)
			return []fs.FileInfo{info}, err
		},
	}
	for release := 1; release <= 21; release++ {
		context.ReleaseTags = append(context.ReleaseTags, fmt.Sprintf("go1.%d", release))
	}

	pkg, err := context.ImportDir("/p", 0)
	return err == nil && len(pkg.GoFiles)+len(pkg.CgoFiles)+len(pkg.TestGoFiles) == 1
}
