//go:build netgo && !cgo

package shop
