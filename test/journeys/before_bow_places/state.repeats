£¦Uύρf#‡φ)³σο|°ΩLPÿΔΎ~®ΰκ¤±