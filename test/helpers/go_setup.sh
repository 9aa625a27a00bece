# Skips the script unless Go is installed, and keeps Go from the network and the user's own cache.
command -v go > /dev/null || { echo "go isn't installed" > "$SKIP_FILE"; exit 0; }
export LC_ALL=C GOCACHE="$PWD/cache" GOFLAGS= GOTOOLCHAIN=local GOPROXY=off
