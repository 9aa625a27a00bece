// +build !go1.8

package shop
