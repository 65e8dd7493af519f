// How each tool looks, and what the page says about it.
import icons
import shading { Rgb, srgb }
import ../life/tools { Tool }

pub data Manual { label: Str, icon: icons.Drawing, color: Rgb, hint: Str, refusal: Str }

pub fn manual_for(tool: Tool) -> Manual {
  match tool {
    :aphids => Manual {
      label: "Aphids",
      icon: icons.droplets,
      color: srgb(0xffc040),
      hint: "Tap a tree to encourage its aphids. A big mound may send settlers there.",
      refusal: "Aphids need a standing tree.",
    }
    :axe => Manual {
      label: "Fell",
      icon: icons.axe,
      color: srgb(0xff7050),
      hint: "Tap a tree to fell it. A mound that loses its trees has to lean on its neighbors.",
      refusal: "There's no tree there to fell.",
    }
    :clearing => Manual {
      label: "Clearing",
      icon: icons.sun,
      color: srgb(0xfff4c0),
      hint: "Tap to open a clearing. Settlers like the sun, and their brood grows faster in it.",
      refusal: "",
    }
    :seedling => Manual {
      label: "Plant",
      icon: icons.sprout,
      color: srgb(0xa8f090),
      hint: "Tap open ground to plant a tree, which will bring both aphids and shade.",
      refusal: "There's no room for a tree there.",
    }
  }
}
