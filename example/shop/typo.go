//go:build linux &&

package shop
