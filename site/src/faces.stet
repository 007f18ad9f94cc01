// How a person is drawn. Each has a color of their own, which their bars have too.
import avatar { Avatar }
import ../../src/household { Color }
import ../../src/people { Face }

pub view Portrait(name: Str, color: Color) {
  <Avatar name={name} class="portrait color-{color.name}" aria-hidden="true"/>
}

pub view NameTag(face: Face) {
  <span class="name-tag">
    <Portrait name={face.name} color={face.color}/><span class="name">{face.name}</span>
  </span>
}
