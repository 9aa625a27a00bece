// Where to look for a build that compiles a file, and for how long.
import ./platforms { Platform }

pub data Scope {
  kept: List<Platform>,
  dropped: List<Platform> = [],
  max_steps: Size,  // for each search
}
