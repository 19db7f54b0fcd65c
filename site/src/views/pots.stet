// The paint pots, and the one that's on the brush.
import icons { Icon }
import ../rules/palette { Dye, Palette }
import ../rules/yarn { Shade }

pub var brush: Shade = 2
pub var is_erasing = false

pub fn dip(shade: Shade) {
  @brush = shade
  @is_erasing = false
}

pub view Pots(palette: Palette, shades: [Shade], has_eraser: Bool = false) {
  <div class="pots" role="group" aria-label="Paint pots">
    for shade in shades {
      <button
        class="plain pot"
        aria-label="Paint with {palette.name(shade)}"
        aria-pressed={@brush == shade and not (has_eraser and @is_erasing)}
        data-tip={palette.name(shade)}
        data-tip-keys="{shade + 1}"
        on.click={dip(shade)}
      >
        <Swatch dye={palette.dyes[shade]} class="ball"/>
      </button>
    }
    if has_eraser {
      <button
        class="plain pot"
        aria-label="Eraser"
        aria-pressed={@is_erasing}
        data-tip="Rub out a dot"
        on.click={@is_erasing = true}
      >
        <span class="eraser"><Icon name={icons.eraser}/></span>
      </button>
    }
  </div>
}

pub view Swatch(dye: Dye, ...span) {
  <span class="swatch" style.background-color="rgb({dye.red} {dye.green} {dye.blue})" ...></span>
}
