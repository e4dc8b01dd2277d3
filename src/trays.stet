// One postal tray.
import ./terms { Format }

pub data Tray {
  number: Int,    // Trays are numbered from 1, in the order that they were opened.
  needs: Format,  // Its stock, and the thickest envelope that it may hold.
}
