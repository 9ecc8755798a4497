// A day's totals, as figures and as bars.
import ../../share/money { Money }
import ../../share/sharing { Split }
import ../../src/brands { Brand }
import ../../src/day_reports { Report, Share }
import ./amounts { dollars, dollars_or_dash, percent_of }

pub view Totals(report: Report) {
  live split = report.split

  <dl class="stats">
    <div><dt>"Cleaning done"</dt><dd>{dollars(report.cleaning)}</dd></div>
    <div><dt>"Charged to brands"</dt><dd>{dollars_or_dash(@split?.charged)}</dd></div>
    <div>
      <dt>"Factory's own"</dt>
      <dd>{dollars_or_dash(@split.map(it => it.factorys_own()))}</dd>
      if @split is some(known) {
        if known.excess > 0 { <dd class="warning">"Beyond the stand-alone costs"</dd> }
        if known.rounding > 0 { <dd>"From rounding charges down"</dd> }
      }
    </div>
    <div>
      <dt>"Saved by sharing"</dt>
      <dd>{dollars_or_dash(@split.map(it => it.pool.combined - it.charged))}</dd>
    </div>
  </dl>
}

// Both bars have one scale, so the gap at the end of the second is what sharing saved.
pub view SplitChart(shares: List<Share>, split: Split) {
  live scale = max(split.pool.cleaning, split.pool.combined)

  <figure class="chart">
    <p class="row">
      "If each brand had run alone" <span class="number end">{dollars(split.pool.combined)}</span>
    </p>
    <div class="bar" aria-hidden="true">
      for share in shares key share.brand.id {
        <BrandPart brand={share.brand} amount={share.stand_alone else 0} scale={@scale}/>
      }
    </div>
    <p class="row">
      "Sharing the day" <span class="number end">{dollars(split.pool.cleaning)}</span>
    </p>
    <PaidBar shares={shares} split={split} scale={@scale}/>
  </figure>
}

// Who pays for the cleaning.
pub view PaidBar(shares: List<Share>, split: Split, scale: Money) {
  <div class="bar" aria-hidden="true">
    for share in shares key share.brand.id {
      <BrandPart brand={share.brand} amount={share.charge else 0} scale={scale}/>
    }
    if split.excess > 0 {
      <div
        class="factory"
        style.width="{percent_of(split.excess, scale)}%"
        title="Factory: {dollars(split.excess)}"
      >
        <span>"Factory"</span>
      </div>
    }
  </div>
}

view BrandPart(brand: Brand, amount: Money, scale: Money) {
  if amount > 0 {
    <div
      style.--hue={brand.hue}
      style.width="{percent_of(amount, scale)}%"
      title="{brand.name}: {dollars(amount)}"
    >
      <span>{brand.name}</span>
    </div>
  }
}
