// How a person is drawn. Each has a color of their own, which their bars have too.
import avatar { Avatar }
import ../../src/household { Color }

pub view Portrait(name: Str, color: Color) {
  <Avatar name={name} class="portrait color-{color.name}" aria-hidden="true"/>
}
