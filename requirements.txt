# files: legacy/flood_routes.py
