// A supported platform, and the builds that it allows.
import ./go_rules
import ./go_targets

pub type Setting =
  | on
  | off
  | custom    // The team may switch it on or leave it off.
  | unstated  // Go sets it by itself, and the table doesn't say how.

pub data Platform {
  name: Text,
  system: Text,
  architecture: Text,
  release: u64? = none,  // 21 for Go 1.21
  listed: Map<Text, Setting> = Map(),
}

// Whether the platform's GOOS and GOARCH alone turn this tag on, in today's Go.
fn Platform.is_target_tag(self, tag: Str) -> Bool {
  claim result == go_rules.is_always_on(tag, @system, @architecture)

  tag == @system or tag == @architecture or go_targets.family(@system).any(name => name == tag)
}

fn Platform.predates(self, tag: Str) -> Bool {
  tag == "unix" and @release is some(release) and release < go_targets.first_release_with_unix
}

pub fn Platform.setting(self, tag: Text) -> Setting {
  // A tag is only taken as off if the table says so, or Go would never turn it on by itself.
  claim if result is :off and @listed.get(tag) != :off {
    not go_rules.is_always_on(tag, @system, @architecture)
      and (if go_rules.release(tag) is some(number) {
        @release is some(release) and release < number
      } else {
        not go_rules.is_up_to_go(tag, @architecture)
      })
  }

  // Nor is a tag taken as on in a release that's too old to set it.
  claim if result is :on and @listed.get(tag) != :on { not go_rules.is_too_new(tag, @release) }

  // An example can only switch on a tag that the table lists as custom.
  claim if result is :custom { @listed.get(tag) == :custom }

  claim result
    == if go_rules.is_always_on(tag, @system, @architecture) {
      if go_rules.is_too_new(tag, @release) { @listed.get(tag) else :unstated } else { Setting.on }
    } else {
      @listed.get(tag) else @unlisted_setting(tag)
    }

  if @is_target_tag(tag) {
    return if @predates(tag) { @listed.get(tag) else :unstated } else { :on }
  }

  if @listed.get(tag) is some(setting) { return setting }
  if go_targets.release_number(tag) is some(wanted) {
    release = @release else return :unstated
    return if wanted <= release { :on } else { :off }
  }

  if tag == "gc" {
    return if @listed.get("gccgo") == :on { :off } else { :on }
  }

  if go_targets.is_toolchain_tag(tag, @architecture) { :unstated } else { :off }
}

spec fn Platform.unlisted_setting(self, tag: Text) -> Setting {
  if go_rules.release(tag) is some(number) {
    return match @release {
      none => :unstated
      some(release) => if release >= number { :on } else { :off }
    }
  }

  if tag == "gc" and @listed.get("gccgo") != :on { return :on }
  if go_rules.is_up_to_go(tag, @architecture) { :unstated } else { :off }
}

// Whether a build with exactly these tags on could happen on the platform. Custom and unstated
// tags may go either way.
pub spec fn Platform.allows(self, build: Set<Text>) -> Bool {
  every tag: Text {
    (if @setting(tag) is :on { build.has(tag) })
      and (if @setting(tag) is :off { not build.has(tag) })
  }
}
