.instruments { position: absolute; top: 20px; left: 20px; width: 200px }
