// The inn's old C module, in legacy/. old_module.c answers the port.
import ./layout { Grid, Mat }
import ./plan { Rectangle }

pub type GridError = too_large | stray_hearth

pub port OldModule {
  // Returns the smallest grid that holds the room. A hearth is stray unless it's all on the floor.
  grid(floors: [Rectangle], alcoves: [Rectangle], hearths: [Rectangle]) readonly -> Grid
    fails GridError

  // Fills the floor row by row. The mats may break the rule about four corners.
  fill_rows(grid: Grid) readonly -> List<Mat>
}
