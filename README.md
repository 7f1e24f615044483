# Word Boundary Atlas Sheets

Draws the borders between word forms recorded at scattered places.
