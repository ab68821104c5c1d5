// What to expect from a layout, by formulas. The tests compare them with following the sheet in
// every way that a small batch can turn out, and with a model of the sheet for a large one.
import ./batch { Batch, Forecast }
import ./grids
import ./layout { Layout }
import ./pools

pub fn forecast_for(layout: Layout, batch: Batch) -> Forecast {
  match layout {
    :pools(sizes) => pools.forecast(batch, batch.samples, sizes)
    :grid(rows, columns) => grids.forecast(batch, rows, columns)
  }
}
