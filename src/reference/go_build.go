// The Go side of go_build.stet. stet adds its types and a main function to this package.
package main

import (
	"fmt"
	"go/build"
	"io"
	"io/fs"
	"path"
	"slices"
	"testing/fstest"
)

func Compiles(name, source, goos, goarch string, tags []string) bool {
	pkg, err := load(fstest.MapFS{name: {Data: []byte(source)}}, goos, goarch, tags)
	return err == nil && len(pkg.GoFiles)+len(pkg.CgoFiles)+len(pkg.TestGoFiles) == 1
}

func CompilesCompanion(name, source, goos, goarch string, tags []string) bool {
	pkg, _ := load(fstest.MapFS{
		name:     {Data: []byte(source)},
		"p.go":   {Data: []byte("package p")},
		"cgo.go": {Data: []byte(`package p; import "C"`)},
	}, goos, goarch, tags)
	files := slices.Concat(pkg.SFiles, pkg.HFiles, pkg.SysoFiles)
	if slices.Contains(tags, "cgo") { // Otherwise the go command drops these.
		files = slices.Concat(files, pkg.CFiles, pkg.CXXFiles, pkg.MFiles, pkg.FFiles,
			pkg.SwigFiles, pkg.SwigCXXFiles)
	}
	return len(files) == 1
}

func load(disk fstest.MapFS, goos, goarch string, tags []string) (*build.Package, error) {
	context := build.Context{
		GOOS:       goos,
		GOARCH:     goarch,
		Compiler:   "gc",
		CgoEnabled: slices.Contains(tags, "cgo"),
		BuildTags:  tags,
		IsDir:      func(string) bool { return true },
		OpenFile:   func(name string) (io.ReadCloser, error) { return disk.Open(path.Base(name)) },
		ReadDir: func(string) (infos []fs.FileInfo, _ error) {
			for name := range disk {
				info, _ := disk.Stat(name)
				infos = append(infos, info)
			}
			return infos, nil
		},
	}
	for release := 1; release <= 21; release++ {
		context.ReleaseTags = append(context.ReleaseTags, fmt.Sprintf("go1.%d", release))
	}

	return context.ImportDir("/p", 0)
}
