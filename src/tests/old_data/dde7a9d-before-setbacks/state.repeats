í–úÆiöªñ°Ï[§ßSIIYwCƒÔ:H©6àÌ]?aç