import test_tabs { css }
import ../helpers/page { open_project }
import ../helpers/projects { small_flat }

with test_tabs

test "each surface is listed with its material, its net area and its neighbors" {
  tab = open_project(small_flat())
  expect tab.texts(css(".details b")) == ["Floor", "Walls", "Shelves", "Sofa", "Lamp"]
  expect tab.texts(css(".details .area"))
    == ["12.00 m²", "30.00 m²", "3.00 m²", "4.90 m²", "0.10 m²"]
  expect tab.texts(css(".details .share")) == ["24.0%", "60.0%", "6.0%", "9.8%", "0.20%"]
  expect tab.texts(css(".details .finish"))[..3] == ["W1 Oak parquet", "P1 Sage", "W1 Oak parquet"]
  expect tab.texts(css(".details .meets"))[..2] == ["Meets Walls, Sofa", "Meets Floor, Shelves"]
}
