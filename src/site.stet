// What every session works with, which is fixed at startup.
import ./archive { Archive }
import ./warehouse { Warehouse }

pub data Site { warehouse: Warehouse, archive: Archive }
