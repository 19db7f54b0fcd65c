// The field for any one of the yarn's measures, which may be left empty.

pub view MeasureField(label: Str, unit: Literal, ...input) {
  <label class="inline">
    {label}
    <input type="number" aria-label={label} aria-describedby={unit} .../>
    <span id={unit}>{unit}</span>
  </label>
}
