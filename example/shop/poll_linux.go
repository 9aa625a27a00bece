//go:build !unix

package shop
