{
  "greenhouse": {"heated_area": 260, "unheated_area": 140, "frost_date": "2027-05-08"},
  "crops": [
    {
      "name": "Pansy",
      "hardiness": "hardy",
      "can_hold_weeks": 2,
      "stages": [
        {"name": "Plug", "weeks": 5, "cells_per_tray": 288, "tray_area": 1.6, "loss_percent": 15, "bench": "heated"},
        {"name": "Six-pack", "weeks": 6, "cells_per_tray": 36, "tray_area": 1.6, "loss_percent": 5, "bench": "unheated"}
      ],
      "orders": {"2027-04-05": 600, "2027-04-12": 900, "2027-04-19": 900, "2027-04-26": 600}
    },
    {
      "name": "Lettuce",
      "hardiness": "hardy",
      "stages": [
        {"name": "Plug", "weeks": 2, "cells_per_tray": 200, "tray_area": 1.6, "loss_percent": 10, "bench": "heated"},
        {"name": "Six-pack", "weeks": 3, "cells_per_tray": 36, "tray_area": 1.6, "loss_percent": 3, "bench": "unheated"}
      ],
      "orders": {"2027-04-12": 360, "2027-04-19": 480, "2027-04-26": 480, "2027-05-03": 360, "2027-05-10": 240}
    },
    {
      "name": "Tomato",
      "hardiness": "tender",
      "can_hold_weeks": 2,
      "stages": [
        {"name": "Plug", "weeks": 3, "cells_per_tray": 128, "tray_area": 1.6, "loss_percent": 15, "bench": "heated"},
        {"name": "4-inch pot", "weeks": 3, "cells_per_tray": 18, "tray_area": 1.6, "loss_percent": 4, "bench": "heated"},
        {"name": "Hardening", "weeks": 1, "cells_per_tray": 18, "tray_area": 1.6, "loss_percent": 1, "bench": "unheated"}
      ],
      "orders": {"2027-05-03": 300, "2027-05-10": 600, "2027-05-17": 600, "2027-05-24": 400, "2027-05-31": 200}
    },
    {
      "name": "Basil",
      "hardiness": "tender",
      "stages": [
        {"name": "Plug", "weeks": 3, "cells_per_tray": 128, "tray_area": 1.6, "loss_percent": 20, "bench": "heated"},
        {"name": "4-inch pot", "weeks": 3, "cells_per_tray": 18, "tray_area": 1.6, "loss_percent": 5, "bench": "heated"}
      ],
      "orders": {"2027-05-10": 200, "2027-05-17": 300, "2027-05-24": 300, "2027-05-31": 200}
    },
    {
      "name": "Petunia",
      "hardiness": "tender",
      "can_hold_weeks": 2,
      "stages": [
        {"name": "Plug", "weeks": 5, "cells_per_tray": 288, "tray_area": 1.6, "loss_percent": 25, "bench": "heated"},
        {"name": "4-inch pot", "weeks": 3, "cells_per_tray": 18, "tray_area": 1.6, "loss_percent": 5, "bench": "heated"},
        {"name": "Finishing", "weeks": 2, "cells_per_tray": 18, "tray_area": 1.6, "loss_percent": 2, "bench": "unheated"}
      ],
      "orders": {"2027-04-26": 300, "2027-05-03": 500, "2027-05-10": 600, "2027-05-17": 400}
    }
  ]
}
