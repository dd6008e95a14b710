# Will the Cloth Hold
A pattern game on one shared loom, played over TCP with any line-by-line client.
