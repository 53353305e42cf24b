// The end of a printout, where the table is signed off.
import ../desk
import ../rules/wording { band_count }

pub view SignOff() {
  live settings = desk.study.settings

  <section class="panel sign-off">
    <p>
      "Made with up to {band_count(desk.study.most_bands)}, {desk.study.pins.size.with_noun("pin", "pins")} and {@settings.places.with_noun("decimal", "decimals")}. "
      "Other edges fall on: {@settings.spacing.label.lower_ascii()}."
    </p>
    <div class="signatures">
      <span>"Prepared by"</span>
      <span>"Reviewed by"</span>
      <span>"Date"</span>
    </div>
  </section>
}
