crop,species,variety,pollination,first_year_days,sow_from,days_to_flower,flowering_days,days_to_seed,min_plants,sq_ft_per_plant
Arugula,Eruca sativa,Astro,insect,,-28,45,25,90,20,0.5
Basil,Ocimum basilicum,Genovese,insect,,-28,75,45,130,5,1
Basil,Ocimum basilicum,Siam Queen,insect,,-28,65,45,120,5,1
Bean,Phaseolus vulgaris,Cherokee Trail of Tears,self,,7,50,35,100,10,0.75
Bean,Phaseolus vulgaris,Provider,self,,7,35,20,85,10,0.5
Bean,Phaseolus coccineus,Scarlet Runner,insect,,7,50,50,115,10,1
Bean,Phaseolus lunatus,Christmas Lima,insect,,21,60,50,135,10,1
Beet,Beta vulgaris,Chioggia,wind,55,45,35,35,110,20,1.5
Beet,Beta vulgaris,Detroit Dark Red,wind,60,45,35,35,110,20,1.5
Broccoli,Brassica oleracea,De Cicco,insect,,-49,90,30,160,20,2
Cabbage,Brassica oleracea,Early Jersey Wakefield,insect,90,30,15,30,95,20,3
Carrot,Daucus carota,Danvers,insect,75,30,45,35,115,20,1
Carrot,Daucus carota,Scarlet Nantes,insect,70,30,45,35,115,20,1
Chard,Beta vulgaris subsp. cicla,Five Color Silverbeet,wind,60,30,30,35,110,20,2
Chard,Beta vulgaris subsp. cicla,Fordhook Giant,wind,60,30,30,35,110,20,2
Cilantro,Coriandrum sativum,Santo,insect,,-14,55,25,100,20,0.5
Corn,Zea mays,Bloody Butcher,wind,,7,80,14,135,50,1.5
Corn,Zea mays,Golden Bantam,wind,,7,55,12,110,50,1
Corn,Zea mays,Painted Mountain,wind,,0,45,12,95,50,1
Corn,Zea mays,Stowell's Evergreen,wind,,7,72,14,130,50,1.5
Cucumber,Cucumis sativus,Lemon,insect,,14,42,40,105,5,6
Cucumber,Cucumis sativus,Marketmore 76,insect,,14,40,40,100,5,6
Cucumber,Cucumis melo var. flexuosus,Armenian,insect,,14,45,45,105,5,8
Dill,Anethum graveolens,Bouquet,insect,,-14,55,25,100,20,0.5
Gourd,Lagenaria siceraria,Birdhouse,insect,,14,65,50,160,5,16
Kale,Brassica oleracea,Lacinato,insect,65,45,10,30,90,20,2
Kale,Brassica napus,Red Russian,insect,55,45,5,30,85,20,2
Lettuce,Lactuca sativa,Black Seeded Simpson,self,,-28,75,25,110,5,1
Lettuce,Lactuca sativa,Forellenschluss,self,,-28,85,25,120,5,1
Melon,Cucumis melo,Minnesota Midget,insect,,14,35,35,80,5,6
Melon,Cucumis melo,Crenshaw,insect,,21,55,45,130,5,12
Okra,Abelmoschus esculentus,Clemson Spineless,insect,,21,55,60,125,5,3
Onion,Allium cepa,Red Wethersfield,insect,150,-70,45,28,115,20,0.5
Pak choi,Brassica rapa subsp. chinensis,Prize Choy,insect,,-21,55,25,105,20,1
Pea,Pisum sativum,Green Arrow,self,,-35,50,20,95,10,0.25
Pea,Pisum sativum,Sugar Snap,self,,-35,52,25,100,10,0.25
Pepper,Capsicum annuum,Early Jalapeno,insect,,-42,90,60,160,5,2
Pepper,Capsicum annuum,Jimmy Nardello,insect,,-42,95,60,165,5,2
Pepper,Capsicum chinense,Orange Habanero,insect,,-49,125,60,210,5,2
Pumpkin,Cucurbita pepo,Small Sugar,insect,,14,50,45,120,5,16
Pumpkin,Cucurbita maxima,Rouge Vif d'Etampes,insect,,14,55,45,130,5,24
Radish,Raphanus sativus,Cherry Belle,insect,,-28,45,30,110,20,0.75
Radish,Raphanus sativus,French Breakfast,insect,,-28,48,30,115,20,0.75
Rapini,Brassica rapa,Sorrento,insect,,-21,45,25,95,20,1
Rutabaga,Brassica napus,American Purple Top,insect,90,30,10,30,90,20,2
Spinach,Spinacia oleracea,Bloomsdale,wind,,-42,60,25,110,20,0.75
Squash,Cucurbita pepo,Delicata,insect,,14,50,40,120,5,12
Squash,Cucurbita maxima,Burgess Buttercup,insect,,14,50,45,120,5,16
Squash,Cucurbita moschata,Waltham Butternut,insect,,14,55,45,130,5,16
Sunflower,Helianthus annuus,Mammoth,insect,,0,75,20,125,20,2
Sunflower,Helianthus annuus,Teddy Bear,insect,,0,55,20,100,20,1
Tomato,Solanum lycopersicum,Amish Paste,self,,-35,75,70,135,5,4
Tomato,Solanum lycopersicum,Brandywine,insect,,-35,85,70,145,5,4
Tomato,Solanum lycopersicum,Cherokee Purple,self,,-35,75,70,135,5,4
Turnip,Brassica rapa subsp. rapa,Purple Top White Globe,insect,55,60,5,30,80,20,1
Watermelon,Citrullus lanatus,Blacktail Mountain,insect,,14,42,35,90,5,12
Zucchini,Cucurbita pepo,Black Beauty,insect,,14,40,45,110,5,9
