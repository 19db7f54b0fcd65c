// The paint pots, and the one that's on the brush.
import ../rules/palette { Dye, Palette }
import ../rules/yarn { Shade }

pub var brush: Shade = 2

pub fn dip(shade: Shade) { @brush = shade }

pub view Pots(palette: Palette, shades: [Shade]) {
  <div class="pots" role="group" aria-label="Paint pots">
    for shade in shades {
      <button
        class="plain pot"
        aria-label="Paint with {palette.name(shade)}"
        aria-pressed={@brush == shade}
        data-tip={palette.name(shade)}
        data-tip-keys="{shade + 1}"
        on.click={dip(shade)}
      >
        <Swatch dye={palette.dyes[shade]} class="ball"/>
      </button>
    }
  </div>
}

pub view Swatch(dye: Dye, ...span) {
  <span class="swatch" style.background-color="rgb({dye.red} {dye.green} {dye.blue})" ...></span>
}
