consignee,name,email
alpen,Alpen Werkzeug AG,goods@alpen.example
ruhr,Ruhr Bürobedarf,lager@ruhr.example
jura,Jura Tea,orders@jura.example
