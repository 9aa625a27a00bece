# name  | GOOS/GOARCH   | implied tags | custom tags
*       |               | go1.26       | integration
server  | linux/amd64   | !race        | cgo netgo
mac     | darwin/arm64  | cgo          | race
windows | windows/amd64 | !cgo !race   |
